// Rectangles on the page's grid.
import ./claims/cells { covers, never_side_by_side, share_no_cell }

// No measurement may be larger than this, so that an area, or the sum of two, fits in an Int.
pub const max_measure = 1_000_000_000

// Columns count from 0 at the left, and rows from 0 at the top. A row is one line of body text.
pub data Rect { column: Int, row: Int, columns: Int, rows: Int }

// The first column to the right of the rectangle.
pub fn Rect.right(self) -> Int { @column + @columns }

// The first row below the rectangle.
pub fn Rect.bottom(self) -> Int { @row + @rows }

pub fn Rect.area(self) -> Int { @columns * @rows }

pub fn Rect.has_cell(self, column: Int, row: Int) -> Bool {
  @column <= column < @right() and @row <= row < @bottom()
}

pub fn Rect.overlaps(self, other: Rect) -> Bool {
  @column < other.right() and other.column < @right() and @shares_rows(other)
}

// Whether the two touch along part of a side, and not just at a corner.
pub fn Rect.is_beside(self, other: Rect) -> Bool {
  (@right() == other.column or other.right() == @column) and @shares_rows(other)
}

fn Rect.shares_rows(self, other: Rect) -> Bool {
  max(@row, other.row) < min(@bottom(), other.bottom())
}

// `overlaps` and `is_beside` for proofs, whose arithmetic can't overflow.
pub spec fn overlap(a: Rect, b: Rect) -> Bool {
  a.column < b.column + b.columns and b.column < a.column + a.columns and share_rows(a, b)
}

pub spec fn adjoin(a: Rect, b: Rect) -> Bool {
  (a.column + a.columns == b.column or b.column + b.columns == a.column) and share_rows(a, b)
}

spec fn share_rows(a: Rect, b: Rect) -> Bool {
  max(a.row, b.row) < min(a.row + a.rows, b.row + b.rows)
}

// Rectangles that overlap have a cell in common, and ones that adjoin have two cells side by side.
pub proof fn cells_show_contact(a: Rect, b: Rect) {
  require a.columns >= 1 and b.columns >= 1
  claim if share_no_cell(a, b) { not overlap(a, b) }
  claim if never_side_by_side(a, b) { not adjoin(a, b) }

  row = max(a.row, b.row)
  column = max(a.column, b.column)
  prove if overlap(a, b) { covers(a, column, row) and covers(b, column, row) }
  prove if adjoin(a, b) and a.column < b.column {
    covers(a, b.column - 1, row) and covers(b, b.column, row)
  }

  prove if adjoin(a, b) and a.column > b.column {
    covers(a, a.column, row) and covers(b, a.column - 1, row)
  }
}
