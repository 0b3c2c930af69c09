// Rectangles on the page's grid.
import ./claims/cells { covers, never_side_by_side, share_no_cell }

part proofs/rect

// No measurement may be larger than this, so that an area, or the sum of two, fits in an Int.
pub const max_measure = 1_000_000_000

// Columns count from 0 at the left, and rows from 0 at the top. A row is one line of body text.
pub data Rect { column: Int, row: Int, columns: Int, rows: Int }

// The first column to the right of the rectangle.
pub fn Rect.right(self) -> Int { @column + @columns }

// The first row below the rectangle.
pub fn Rect.bottom(self) -> Int { @row + @rows }

pub fn Rect.area(self) -> Int { @columns * @rows }

pub fn Rect.has_cell(self, column: Int, row: Int) -> Bool {
  @column <= column < @right() and @row <= row < @bottom()
}

pub fn Rect.overlaps(self, other: Rect) -> Bool {
  @column < other.right() and other.column < @right() and @shares_rows(other)
}

// Whether the two touch along part of a side, and not just at a corner.
pub fn Rect.is_beside(self, other: Rect) -> Bool {
  (@right() == other.column or other.right() == @column) and @shares_rows(other)
}

fn Rect.shares_rows(self, other: Rect) -> Bool {
  max(@row, other.row) < min(@bottom(), other.bottom())
}
