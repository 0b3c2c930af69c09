// Why trying a few columns, and the highest row in each, finds room if there is any.
part of board

pub spec fn Board.has_no_room_for(self, others: [Block], story: Int, shape: Shape) -> Bool {
  every column in 0..@page.columns {
    every row in 0..@page.rows { not @could_take(others, Block { story, shape, column, row }) }
  }
}

// The block is open, and it's at the top row if it's the lead's.
pub spec fn Board.could_take(self, others: [Block], block: Block) -> Bool {
  @sheet().could_take(others, block, block.story == @lead)
}

pub proof fn sound_blocks_never_clash(board: Board, blocks: [Block]) {
  require board.is_sound(blocks)
  claim never_clash(board.sheet(), blocks)

  prove blocks.all_distinct(block => block.story)
  prove every a in blocks {
    every b in blocks {
      if a.story != b.story { not board.sheet().clash(a, b) }
    }
  } by {
    cells_show_contact(a.rect(), b.rect())
    cells_show_contact(a.headline(), b.headline())
  }
}

spec fn are_shapes_of(shapes: [Shape], story: Story, page: Page) -> Bool {
  (every shape in shapes { shape.suits(story) })
    and every setting: Setting { stand_for(shapes, story, page, setting) }
}

spec fn is_highest_start(page: Page, story: Story, row: Int) -> Bool {
  can_start_at(page, story, row) and fits_no_higher(page, story, row)
}

spec fn can_start_at(page: Page, story: Story, row: Int) -> Bool {
  any spot: Spot { could_run_alone(page, story, spot) and spot.block.row == row }
}

// If a story could run in a spot, then one of its shapes could start at the same corner.
pub proof fn has_shape_for(page: Page, story: Story, shapes: [Shape], spot: Spot) {
  require is_valid_page(page) and is_valid_story(story) and are_shapes_of(shapes, story, page)
  claim if could_run_alone(page, story, spot) {
    any shape in shapes {
      rect = Rect { ..spot.block, columns: shape.columns, rows: shape.rows }
      shape.stands_for(spot.setting)
        and shape.rows <= spot.block.rows
        and is_on_page(page, rect)
        and every notice in page.notices { not overlap(notice, rect) }
    }
  }

  if not could_run_alone(page, story, spot) { return }
  prove every notice in page.notices { not overlap(notice, spot.block) } by {
    cells_show_contact(notice, spot.block)
  }
}

// The highest row for a story's shapes is the highest where it could run in any way at all.
proof fn shapes_find_the_top(page: Page, story: Story, shapes: [Shape], highest: Int?) {
  require is_valid_page(page) and is_valid_story(story) and are_shapes_of(shapes, story, page)
  require is_highest_row(page, shapes, highest)
  claim if highest is some(row) {
    row >= 0 and is_highest_start(page, story, row)
  } else {
    not has_a_spot(page, story)
  }

  prove every shape in shapes {
    every room: Rect {
      if is_room_for(page, shape, room) {
        could_run_alone(page, story, Spot { setting: shape.setting(), block: room })
      }
    }
  }

  prove every spot: Spot {
    if could_run_alone(page, story, spot) { spot.block.row >= (highest else page.rows) }
  } by {
    has_shape_for(page, story, shapes, spot)
  }
}

// A finished page starts with the lead, which can't have been left without room.
pub proof fn lead_is_first(board: Board, blocks: [Block]) {
  require board.is_sound(blocks) and board.is_full(blocks, board.stories.size)
  claim if board.lead < board.stories.size {
    blocks.size > 0 and blocks[0].story == board.lead
  } else {
    blocks.size == 0
  }

  prove every block in blocks { block.story >= board.lead } by {
    prove could_run_alone(board.page, board.stories[block.story], Spot {
      setting: block.shape.setting(),
      block: block.rect(),
    })
  }

  if board.lead == board.stories.size { return }
  story = board.stories[board.lead]
  prove blocks.filter(block => block.story < board.lead) == []
  prove every spot: Spot {
    if could_run_alone(board.page, story, spot) and spot.block.row == board.top_row {
      not board.has_no_room([], board.lead, Least {})
    }
  } by {
    has_shape_for(board.page, story, board.shapes[board.lead], spot)
  }
}
