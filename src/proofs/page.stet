// What the proofs know of the room among the notices, and of the bands that the holes are cut from.
part of page

pub spec fn Page.has_no_room_above(self, columns: Int, rows: Int, limit: Int) -> Bool {
  every row in 0..limit {
    every column in 0..@columns {
      rect = Rect { column, row, columns, rows }
      if is_on_page(self, rect) { @is_blocked(rect) }
    }
  }
}

spec fn Page.is_blocked(self, rect: Rect) -> Bool {
  any notice in @notices { overlap(notice, rect) }
}

// The rows include the top and bottom of the page and of each rectangle, and none is off the page.
spec fn are_edges(page: Page, taken: [Rect], rows: [Int]) -> Bool {
  rows.has(0)
    and rows.has(page.rows)
    and (every row in rows { 0 <= row <= page.rows })
    and every rect in taken { rows.has(rect.row) and rows.has(rect.row + rect.rows) }
}

spec fn is_slice_of(gap: Rect, band: Rect) -> Bool {
  gap.row == band.row
    and gap.rows == band.rows
    and 0 <= gap.column < gap.column + gap.columns <= band.columns
}
