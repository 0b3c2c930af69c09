// Why comparing two rectangles' edges says as much as comparing their cells.
part of rect

// `overlaps` and `is_beside` for proofs, whose arithmetic can't overflow.
pub spec fn overlap(a: Rect, b: Rect) -> Bool {
  a.column < b.column + b.columns and b.column < a.column + a.columns and share_rows(a, b)
}

pub spec fn adjoin(a: Rect, b: Rect) -> Bool {
  (a.column + a.columns == b.column or b.column + b.columns == a.column) and share_rows(a, b)
}

spec fn share_rows(a: Rect, b: Rect) -> Bool {
  max(a.row, b.row) < min(a.row + a.rows, b.row + b.rows)
}

// Rectangles that overlap have a cell in common, and ones that adjoin have two cells side by side.
pub proof fn cells_show_contact(a: Rect, b: Rect) {
  require a.columns >= 1 and b.columns >= 1
  claim if share_no_cell(a, b) { not overlap(a, b) }
  claim if never_side_by_side(a, b) { not adjoin(a, b) }

  row = max(a.row, b.row)
  column = max(a.column, b.column)
  prove if overlap(a, b) { covers(a, column, row) and covers(b, column, row) }
  prove if adjoin(a, b) and a.column < b.column {
    covers(a, b.column - 1, row) and covers(b, b.column, row)
  }

  prove if adjoin(a, b) and a.column > b.column {
    covers(a, a.column, row) and covers(b, a.column - 1, row)
  }
}
