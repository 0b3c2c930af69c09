// Rectangles on the page's grid.

// No measurement may be larger than this, so that an area, or the sum of two, fits in an Int.
pub const max_measure = 1_000_000_000

// Columns count from 0 at the left, and rows from 0 at the top. A row is one line of body text.
pub data Rect { column: Int, row: Int, columns: Int, rows: Int }

// The first column to the right of the rectangle.
pub fn Rect.right(self) -> Int { @column + @columns }

// The first row below the rectangle.
pub fn Rect.bottom(self) -> Int { @row + @rows }

pub fn Rect.area(self) -> Int { @columns * @rows }

pub fn Rect.has_cell(self, column: Int, row: Int) -> Bool {
  @column <= column < @right() and @row <= row < @bottom()
}

pub fn Rect.overlaps(self, other: Rect) -> Bool {
  @column < other.right() and other.column < @right() and @shares_rows(other)
}

// Whether the two touch along part of a side, and not just at a corner.
pub fn Rect.is_beside(self, other: Rect) -> Bool {
  (@right() == other.column or other.right() == @column) and @shares_rows(other)
}

fn Rect.shares_rows(self, other: Rect) -> Bool {
  max(@row, other.row) < min(@bottom(), other.bottom())
}

// `overlaps` and `is_beside` for proofs, whose arithmetic can't overflow.
pub spec fn overlap(a: Rect, b: Rect) -> Bool {
  a.column < b.column + b.columns and b.column < a.column + a.columns and share_rows(a, b)
}

pub spec fn adjoin(a: Rect, b: Rect) -> Bool {
  (a.column + a.columns == b.column or b.column + b.columns == a.column) and share_rows(a, b)
}

spec fn share_rows(a: Rect, b: Rect) -> Bool {
  max(a.row, b.row) < min(a.row + a.rows, b.row + b.rows)
}
