// The words that the package's claims are written in. They speak of single cells and paragraphs,
// and call none of the code that they judge.
import ./page { Page }
import ./rect { Rect }

pub spec fn covers(rect: Rect, column: Int, row: Int) -> Bool {
  rect.column <= column < rect.column + rect.columns and rect.row <= row < rect.row + rect.rows
}

pub spec fn share_no_cell(a: Rect, b: Rect) -> Bool {
  every column: Int {
    every row: Int { not (covers(a, column, row) and covers(b, column, row)) }
  }
}

// No cell of one is directly to the left or right of a cell of the other.
pub spec fn never_side_by_side(a: Rect, b: Rect) -> Bool {
  every column: Int {
    every row: Int {
      if covers(a, column, row) {
        not covers(b, column - 1, row) and not covers(b, column + 1, row)
      }
    }
  }
}

pub spec fn is_in_free_space(page: Page, rect: Rect) -> Bool {
  0 <= rect.column < rect.column + rect.columns <= page.columns
    and 0 <= rect.row < rect.row + rect.rows <= page.rows
    and every notice in page.notices { share_no_cell(notice, rect) }
}

pub spec fn is_under_notice(page: Page, column: Int, row: Int) -> Bool {
  any notice in page.notices { covers(notice, column, row) }
}

pub spec fn has_no_free_cell_above(page: Page, limit: Int) -> Bool {
  every row in 0..limit {
    every column in 0..page.columns { is_under_notice(page, column, row) }
  }
}
