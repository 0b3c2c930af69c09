// What the proofs know of a finished page's blocks, and why a story's shapes are all that a search
// has to try.
part of board

// Each of the first `count` stories has a block, or else no room among the more important ones that
// do.
pub spec fn Board.is_full(self, blocks: [Block], count: Int) -> Bool {
  every story in 0..count {
    (any block in blocks { block.story == story })
      or @has_no_room(blocks.filter(block => block.story < story), story, Least {})
  }
}

// The block's story has no room to run more of itself, anywhere while the rest of the blocks stay
// put, or where it stands while those below it move down.
pub spec fn Board.runs_all_it_can(self, blocks: [Block], block: Block) -> Bool {
  @has_no_hole_for_more(blocks, block) and @has_no_room_to_grow(blocks, block)
}

pub spec fn Board.has_no_hole_for_more(self, blocks: [Block], block: Block) -> Bool {
  @has_no_room(
    blocks.filter(other => other.story != block.story),
    block.story,
    block.shape.and_more(),
  )
}

pub spec fn Board.has_no_room_to_grow(self, blocks: [Block], block: Block) -> Bool {
  0 <= block.story < @shapes.size and every shape in @shapes[block.story] {
    if shape.is_longer_than(block.shape) { not has_room_to_grow(@sheet(), blocks, block, shape) }
  }
}

// Whether the story has no shape that runs this much and could join the others.
pub spec fn Board.has_no_room(self, others: [Block], story: Int, least: Least) -> Bool {
  0 <= story < @shapes.size and every shape in @shapes[story] {
    if shape.runs(least) { @has_no_room_for(others, story, shape) }
  }
}

// What `allows` guarantees of a block that has one of its story's shapes.
pub spec fn Board.may_join(self, others: [Block], block: Block) -> Bool {
  @is_sound_alone(block) and every other in others { @are_sound_together(other, block) }
}

// What holds of a finished page's blocks.
pub spec fn Board.is_sound(self, blocks: [Block]) -> Bool {
  (every block in blocks { @is_sound_alone(block) }) and every i in 0..blocks.size {
    every j in 0..i {
      blocks[j].story < blocks[i].story and @are_sound_together(blocks[j], blocks[i])
    }
  }
}

spec fn Board.is_sound_alone(self, block: Block) -> Bool {
  0 <= block.story < @stories.size
    and @stories[block.story].may_stop_after(block.shape.paragraphs)
    and block.shape.suits(@stories[block.story])
    and is_in_free_space(@page, block.rect())
    and block.row >= @top_row
    and if block.story == @lead { block.row == @top_row }
}

pub spec fn Board.are_sound_together(self, a: Block, b: Block) -> Bool {
  share_no_cell(a.rect(), b.rect())
    and if @keeps_headlines_apart { never_side_by_side(a.headline(), b.headline()) }
}

pub spec fn Board.has_no_room_for(self, others: [Block], story: Int, shape: Shape) -> Bool {
  every column in 0..@page.columns {
    every row in 0..@page.rows { not @could_take(others, Block { story, shape, column, row }) }
  }
}

// The block is open, and it's at the top row if it's the lead's.
pub spec fn Board.could_take(self, others: [Block], block: Block) -> Bool {
  @sheet().could_take(others, block, block.story == @lead)
}

pub proof fn sound_blocks_never_clash(board: Board, blocks: [Block]) {
  require board.is_sound(blocks)
  claim never_clash(board.sheet(), blocks)

  prove every a in blocks {
    every b in blocks {
      if a.story != b.story { not board.sheet().clash(a, b) }
    }
  } by {
    cells_show_contact(a.rect(), b.rect())
    cells_show_contact(a.headline(), b.headline())
  }
}

spec fn are_shapes_of(shapes: [Shape], story: Story, page: Page) -> Bool {
  (every shape in shapes { shape.suits(story) })
    and every setting: Setting { stand_for(shapes, story, page, setting) }
}

spec fn is_highest_start(page: Page, story: Story, row: Int) -> Bool {
  can_start_at(page, story, row) and fits_no_higher(page, story, row)
}

spec fn can_start_at(page: Page, story: Story, row: Int) -> Bool {
  any spot: Spot { could_run_alone(page, story, spot) and spot.block.row == row }
}

// If a story could run in a spot, then one of its shapes could start at the same corner.
pub proof fn has_shape_for(page: Page, story: Story, shapes: [Shape], spot: Spot) {
  require is_valid_page(page) and is_valid_story(story) and are_shapes_of(shapes, story, page)
  claim if could_run_alone(page, story, spot) {
    any shape in shapes {
      rect = Rect { ..spot.block, columns: shape.columns, rows: shape.rows }
      shape.stands_for(spot.setting)
        and shape.rows <= spot.block.rows
        and is_on_page(page, rect)
        and every notice in page.notices { not overlap(notice, rect) }
    }
  }

  if not could_run_alone(page, story, spot) { return }
  prove every notice in page.notices { not overlap(notice, spot.block) } by {
    cells_show_contact(notice, spot.block)
  }
}

// The highest row for a story's shapes is the highest where it could run in any way at all.
proof fn shapes_find_the_top(page: Page, story: Story, shapes: [Shape], highest: Int?) {
  require is_valid_page(page) and is_valid_story(story) and are_shapes_of(shapes, story, page)
  require is_highest_row(page, shapes, highest)
  claim if highest is some(row) {
    row >= 0 and is_highest_start(page, story, row)
  } else {
    not has_a_spot(page, story)
  }

  prove every shape in shapes {
    every room: Rect {
      if is_room_for(page, shape, room) {
        could_run_alone(page, story, Spot { setting: shape.setting(), block: room })
      }
    }
  }

  prove every spot: Spot {
    if could_run_alone(page, story, spot) { spot.block.row >= (highest else page.rows) }
  } by {
    has_shape_for(page, story, shapes, spot)
  }
}

// A finished page starts with the lead, which can't have been left without room.
pub proof fn lead_is_first(board: Board, blocks: [Block]) {
  require board.is_sound(blocks) and board.is_full(blocks, board.stories.size)
  claim if board.lead < board.stories.size {
    blocks.size > 0 and blocks[0].story == board.lead
  } else {
    blocks.size == 0
  }

  prove every block in blocks { block.story >= board.lead } by {
    prove could_run_alone(board.page, board.stories[block.story], Spot {
      setting: block.shape.setting(),
      block: block.rect(),
    })
  }

  if board.lead == board.stories.size { return }
  story = board.stories[board.lead]
  prove blocks.filter(block => block.story < board.lead) == []
  prove every spot: Spot {
    if could_run_alone(board.page, story, spot) and spot.block.row == board.top_row {
      not board.has_no_room([], board.lead, Least {})
    }
  } by {
    has_shape_for(board.page, story, board.shapes[board.lead], spot)
  }
}
