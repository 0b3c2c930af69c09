// Why trying a few columns, and the highest row in each, finds room if there is any.
part of sheet

// No shape has room above the row, and one has room at it. With no row, none has room at all.
pub spec fn is_highest_row(page: Page, shapes: [Shape], highest: Int?) -> Bool {
  (every shape in shapes {
    page.has_no_room_above(shape.columns, shape.rows, highest else page.rows)
  })
    and if highest is some(row) {
      any shape in shapes {
        any room: Rect { is_room_for(page, shape, room) and room.row == row }
      }
    }
}

pub spec fn is_room_for(page: Page, shape: Shape, room: Rect) -> Bool {
  room.columns == shape.columns and room.rows == shape.rows and is_in_free_space(page, room)
}

// The block is on the page, and nothing is in its way.
pub spec fn Sheet.is_open(self, others: [Block], block: Block) -> Bool {
  is_on_page(@page, block.rect()) and block.row >= @top_row and @is_clear(others, block)
}

// The block is open, and if it has to lead, it's at the top row.
pub spec fn Sheet.could_take(self, others: [Block], block: Block, leads: Bool) -> Bool {
  @is_open(others, block) and if leads { block.row == @top_row }
}

pub spec fn Sheet.has_no_room_left_of(
  self,
  others: [Block],
  request: Request,
  shape: Shape,
  limit: Int,
) -> Bool {
  every column in 0..limit {
    every row in 0..@page.rows {
      not @could_take(others, Block { story: request.story, shape, column, row }, request.leads)
    }
  }
}

spec fn Sheet.is_clear(self, others: [Block], block: Block) -> Bool {
  (every notice in @page.notices { not overlap(notice, block.rect()) })
    and every other in others { not @clash(other, block) }
}

pub spec fn Sheet.clash(self, a: Block, b: Block) -> Bool {
  overlap(a.rect(), b.rect()) or (@keeps_headlines_apart and adjoin(a.headline(), b.headline()))
}

spec fn Sheet.is_blocked_above(self, others: [Block], block: Block) -> Bool {
  block.row >= @top_row
    and every row in @top_row..block.row { not @is_clear(others, Block { ..block, row }) }
}

// Nothing that would stop a block at `column` is out of its way before `next`.
spec fn Sheet.has_no_edge_between(self, others: [Block], column: Int, next: Int) -> Bool {
  next <= column + 1
    or ((every notice in @page.notices { not (column < notice.column + notice.columns < next) })
      and every other in others { not (column <= other.column + other.shape.columns < next) })
}
