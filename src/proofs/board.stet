// Why trying a few columns, and the highest row in each, finds room if there is any.
part of board

pub spec fn Board.has_no_room_left_of(
  self,
  others: [Block],
  story: Int,
  shape: Shape,
  limit: Int,
) -> Bool {
  every column in 0..limit {
    every row in 0..@page.rows { not @could_take(others, Block { story, shape, column, row }) }
  }
}

// Even with no other blocks, the shape fits in no column before `limit`.
spec fn Board.is_shut_left_of(self, story: Int, shape: Shape, limit: Int) -> Bool {
  every column in 0..limit {
    every row in 0..@page.rows { not @is_open([], Block { story, shape, column, row }) }
  }
}

// The block is open, and it's at the top row if it would lead.
pub spec fn Board.could_take(self, others: [Block], block: Block) -> Bool {
  @is_open(others, block) and (others.size > 0 or block.row == @top_row)
}

// If a story could run in a spot, then one of its shapes could start at the same corner.
pub proof fn has_shape_for(board: Board, story: Int, spot: Spot) {
  require 0 <= story < board.stories.size
  claim if could_run_alone(board.page, board.stories[story], spot) {
    any shape in board.shapes[story] {
      shape.span == spot.setting.span
        and shape.rows <= spot.block.rows
        and board.is_open([], Block {
          story,
          shape,
          column: spot.block.column,
          row: spot.block.row,
        })
    }
  }

  if not could_run_alone(board.page, board.stories[story], spot) { return }
  prove stand_for(board.shapes[story], board.stories[story], board.page, spot.setting)
  prove every notice in board.page.notices { not overlap(notice, spot.block) } by {
    cells_show_contact(notice, spot.block)
  }

  prove not is_under_notice(board.page, spot.block.column, spot.block.row)
}

// A block that's open anywhere before the next column to try is open at this one too, and no higher
// than the highest block there.
pub proof fn highest_is_enough(
  board: Board,
  others: [Block],
  highest: Block,
  next: Int,
  block: Block,
) {
  require board.is_clear(others, highest) and board.is_blocked_above(others, highest)
  require board.has_no_edge_between(others, highest.column, next) and highest.column >= 0
  claim if block.story == highest.story
      and block.shape == highest.shape
      and highest.column <= block.column < next
      and board.is_open(others, block) {
    board.is_open(others, highest) and highest.row <= block.row
  }
}
