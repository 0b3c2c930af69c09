// The words that the package's claims are written in. They speak of single cells and paragraphs,
// and call none of the code that they judge.
import ./page { Page }
import ./rect { Rect }
import ./story { Fate, Story }

pub spec fn covers(rect: Rect, column: Int, row: Int) -> Bool {
  rect.column <= column < rect.column + rect.columns and rect.row <= row < rect.row + rect.rows
}

pub spec fn share_no_cell(a: Rect, b: Rect) -> Bool {
  every column: Int {
    every row: Int { not (covers(a, column, row) and covers(b, column, row)) }
  }
}

// No cell of one is directly to the left or right of a cell of the other.
pub spec fn never_side_by_side(a: Rect, b: Rect) -> Bool {
  every column: Int {
    every row: Int {
      if covers(a, column, row) {
        not covers(b, column - 1, row) and not covers(b, column + 1, row)
      }
    }
  }
}

pub spec fn is_on_page(page: Page, rect: Rect) -> Bool {
  0 <= rect.column < rect.column + rect.columns <= page.columns
    and 0 <= rect.row < rect.row + rect.rows <= page.rows
}

pub spec fn is_in_free_space(page: Page, rect: Rect) -> Bool {
  is_on_page(page, rect) and every notice in page.notices { share_no_cell(notice, rect) }
}

pub spec fn is_under_notice(page: Page, column: Int, row: Int) -> Bool {
  any notice in page.notices { covers(notice, column, row) }
}

// Each cell that no notice or block covers is in just one hole, and no other cell is in any.
pub spec fn are_the_holes(page: Page, blocks: [Rect], holes: [Rect]) -> Bool {
  (every hole in holes { is_on_page(page, hole) }) and every row in 0..page.rows {
    every column in 0..page.columns {
      is_taken = is_under_notice(page, column, row) or is_covered(blocks, column, row)
      layers(holes, column, row) == if is_taken { 0 } else { 1 }
    }
  }
}

pub spec fn is_covered(rects: [Rect], column: Int, row: Int) -> Bool {
  any rect in rects { covers(rect, column, row) }
}

// How many of the rectangles cover a cell.
pub spec fn layers(rects: [Rect], column: Int, row: Int) -> Int {
  rects.count(rect => covers(rect, column, row))
}

// Each paragraph has one fate. Only optional ones are trimmed, only from the end and never the
// first, and nothing is continued sooner than the editor allowed.
pub spec fn is_fairly_cut(story: Story, fates: [Fate]) -> Bool {
  fates.size == story.spans[0].paragraph_lines.size and every at, fate in fates {
    (if fate == :trimmed { at > 0 and at >= fates.size - story.optional_paragraphs })
      and (if fate == :continued { story.continue_after is some(fewest) and at >= fewest })
      and if fate != :placed {
        every later in at..fates.size { fates[later] == fate }
      }
  }
}

pub spec fn is_running(fates: [Fate]) -> Bool {
  fates.size > 0 and fates[0] == :placed and every fate in fates { fate != :held_over }
}

pub spec fn is_held_over(fates: [Fate]) -> Bool {
  every fate in fates { fate == :held_over }
}
