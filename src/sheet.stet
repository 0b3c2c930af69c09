// Where a block may go on one page, whatever story it's for.
import ./board { Block }
import ./claims/cells { is_in_free_space, is_on_page }
import ./claims/input { is_valid_page }
import ./page { Page }
import ./rect { Rect, adjoin, overlap }
import ./shape { Shape }

part proofs/sheet

pub data Sheet {
  page: read Page,
  // The row that the page's lead starts at. No block may start above it.
  top_row: Int,
  keeps_headlines_apart: Bool,
}

// Returns the highest row where a page's notices leave room for any of a story's shapes. If the
// story leads the page, that's its top row.
pub fn highest_row(page: Page, shapes: [Shape]) -> Int? {
  proved require is_valid_page(page)
  claim is_highest_row(page, shapes, result)

  var highest = page.rows
  for shape in shapes {
    room = page.highest_room(shape.columns, shape.rows) else continue
    highest = min(highest, room.row)
  }

  if highest < page.rows { highest } else { none }
}

// Whether a block is on the page, no higher than the top row, and nothing is in its way.
pub fn Sheet.has_room(self, others: [Block], block: Block) -> Bool {
  @page.holds(block.rect())
    and block.row >= @top_row
    and not @page.notices.any(notice => notice.overlaps(block.rect()))
    and others.all(other => @row_clear_of(other, block) == block.row)
}

// A block that's wanted for a story, in any of some shapes. If it `leads` the page, it has to start
// at the top row.
pub data Request { story: Int, shapes: [Shape], leads: Bool }

// Returns the block that rates highest, of those that leave the others where they are. A tie goes
// to the one furthest left, and then to the earlier shape. It's quickest if the others are in order
// from the top, since a block then gets past a whole stack of them in one pass.
pub inline fn Sheet.best_block(
  self,
  others: [Block],
  request: Request,
  rate: fn(Block) -> F64,
) -> Block? {
  claim if result is some(block) {
    block.story == request.story
      and request.shapes.has(block.shape)
      and @could_take(others, block, request.leads)
  }

  claim if result is none and @top_row >= 0 {
    every shape in request.shapes { @has_no_room_left_of(others, request, shape, @page.columns) }
  }

  Request { story, shapes, leads } = request
  narrowest = try shapes.min_by(shape => shape.columns)
  var best: Block? = none, best_rating = -F64.infinity(), column = 0
  while column <= @page.columns - narrowest.columns {
    // Until a block is found, no shape has room in any column that's been passed.
    invariant if best is none and @top_row >= 0 {
      every shape in shapes { @has_no_room_left_of(others, request, shape, column) }
    }

    next = @next_column(others, column)
    for at, shape in shapes {
      invariant if best is none and @top_row >= 0 {
        (every each in shapes { @has_no_room_left_of(others, request, each, column) })
          and every tried in shapes[..at] { @has_no_room_left_of(others, request, tried, next) }
      }

      if shape.columns > @page.columns - column { continue }
      block = @highest_block(others, story, shape, column)

      // No block that's skipped could be taken unless this one can.
      prove every across in column..next {
        every row in 0..@page.rows {
          if @top_row >= 0
              and @could_take(others, Block { story, shape, column: across, row }, leads) {
            @could_take(others, block, leads)
          }
        }
      }

      if not @page.holds(block.rect()) or (leads and block.row != @top_row) { continue }
      rating = rate(block)
      if best is none or rating > best_rating { (best, best_rating) = (block, rating) }
    }

    column = next
  }

  best
}

// Returns the block at the highest row of a column where nothing is in its way. It may hang off the
// bottom of the page.
pub fn Sheet.highest_block(self, others: [Block], story: Int, shape: Shape, column: Int) -> Block {
  claim result.story == story and result.shape == shape and result.column == column
  claim @is_clear(others, result) and @is_blocked_above(others, result)

  var block = Block { story, shape, column, row: @top_row }
  loop {
    start = block.row
    for at, notice in @page.notices {
      invariant block.row >= start
      invariant if block.row == start {
        every passed in @page.notices[..at] { not overlap(passed, block.rect()) }
      }

      if notice.overlaps(block.rect()) { block.row = notice.bottom() }
    }

    spec after_notices = block.row
    for other in others {
      invariant block.row >= after_notices

      block.row = @row_clear_of(other, block)
    }

    if block.row == start { return block }
  }
}

// Returns the row that a block has to move down to because of another, or else its own row.
pub inline fn Sheet.row_clear_of(self, other: Block, block: Block) -> Int {
  // On a crowded page, nearly every block is wholly above or below, which is quick to see.
  if other.rect().bottom() <= block.row or other.row >= block.rect().bottom() { return block.row }
  if other.rect().overlaps(block.rect()) { return other.rect().bottom() }
  if @keeps_headlines_apart and other.headline().is_beside(block.headline()) {
    return other.headline().bottom()
  }

  block.row
}

// Returns the next column that's worth trying for a block's left edge. At any column in between, a
// block that fits would also fit one column to the left.
pub fn Sheet.next_column(self, others: [Block], column: Int) -> Int {
  claim @has_no_edge_between(others, column, result)
  claim if column < @page.columns { result > column }

  var next = @page.columns
  for notice in @page.notices {
    if notice.right() > column { next = min(next, notice.right()) }
  }

  for other in others {
    right = other.rect().right()
    if right > column { next = min(next, right) }

    // A gap of one column is enough to keep two headlines apart.
    if right == column { return column + 1 }
  }

  next
}
