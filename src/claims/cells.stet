// Rules 1, 5 and 7, in words that speak of single cells.
import ../page { Page }
import ../rect { Rect }

pub spec fn covers(rect: Rect, column: Int, row: Int) -> Bool {
  rect.column <= column < rect.column + rect.columns and rect.row <= row < rect.row + rect.rows
}

pub spec fn share_no_cell(a: Rect, b: Rect) -> Bool {
  every column: Int {
    every row: Int { not (covers(a, column, row) and covers(b, column, row)) }
  }
}

// No cell of one is directly to the left or right of a cell of the other.
pub spec fn never_side_by_side(a: Rect, b: Rect) -> Bool {
  every column: Int {
    every row: Int {
      if covers(a, column, row) {
        not covers(b, column - 1, row) and not covers(b, column + 1, row)
      }
    }
  }
}

pub spec fn is_on_page(page: Page, rect: Rect) -> Bool {
  0 <= rect.column < rect.column + rect.columns <= page.columns
    and 0 <= rect.row < rect.row + rect.rows <= page.rows
}

pub spec fn is_in_free_space(page: Page, rect: Rect) -> Bool {
  is_on_page(page, rect) and every notice in page.notices { share_no_cell(notice, rect) }
}

pub spec fn is_under_notice(page: Page, column: Int, row: Int) -> Bool {
  any notice in page.notices { covers(notice, column, row) }
}

// Each cell that no notice or block covers is in just one hole, and no other cell is in any.
pub spec fn are_the_holes(page: Page, blocks: [Rect], holes: [Rect]) -> Bool {
  (every hole in holes { is_on_page(page, hole) }) and every row in 0..page.rows {
    every column in 0..page.columns {
      is_taken = is_under_notice(page, column, row) or is_covered(blocks, column, row)
      layers(holes, column, row) == if is_taken { 0 } else { 1 }
    }
  }
}

pub spec fn is_covered(rects: [Rect], column: Int, row: Int) -> Bool {
  any rect in rects { covers(rect, column, row) }
}

// How many of the rectangles cover a cell.
pub spec fn layers(rects: [Rect], column: Int, row: Int) -> Int {
  rects.count(rect => covers(rect, column, row))
}
