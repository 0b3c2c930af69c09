// Why a story whose shapes have no room is rightly held over, or rightly cut.
part of layout

spec fn are_placements_of(placements: [Placement], blocks: [Block]) -> Bool {
  placements.size <= blocks.size
    and every at, placed in placements { is_placement_of(placed, blocks[at]) }
}

spec fn is_placement_of(placed: Placement, block: Block) -> Bool {
  placed.story == block.story
    and placed.span == block.shape.span
    and placed.block == block.rect()
    and placed.headline == block.headline()
    and placed.picture?.option == block.shape.picture
}

// If none of a story's shapes that run this much has room, then it couldn't run as much in any spot
// at a row where it may start.
proof fn shapes_are_enough(
  board: Board,
  blocks: [Block],
  others: [Placement],
  story: Int,
  least: Least,
  spot: Spot,
) {
  require 0 <= story < board.stories.size and board.has_no_room(blocks, story, least)
  require every block in blocks {
    any placed in others { is_placement_of(placed, block) }
  }

  claim if spot.setting.paragraphs >= least.paragraphs
      and (spot.setting.picture is not none or not least.needs_picture)
      and spot.block.row >= board.top_row
      and (story != board.lead or spot.block.row == board.top_row) {
    not could_run_among(board.page, board.stories[story], spot, others, board.keeps_headlines_apart)
  }

  if not could_run_among(
    board.page,
    board.stories[story],
    spot,
    others,
    board.keeps_headlines_apart,
  ) {
    return
  }

  shape = board.shapes[story].first_where(
    each => each.stands_for(spot.setting) and each.rows <= spot.block.rows
  ) else return
  block = Block { story, shape, column: spot.block.column, row: spot.block.row }
  prove every notice in board.page.notices { not overlap(notice, block.rect()) } by {
    cells_show_contact(notice, spot.block)
  }

  prove every other in blocks { not board.sheet().clash(other, block) } by {
    cells_show_contact(other.rect(), spot.block)
    cells_show_contact(other.headline(), block.headline())
  }

  prove if block.row >= board.top_row { board.sheet().is_open(blocks, block) }
}

// If no longer shape has room once the blocks below have made way, then no longer block has.
proof fn length_is_enough(board: Board, blocks: [Block], placements: [Placement], at: Int) {
  require placements.size == blocks.size and are_placements_of(placements, blocks)
  require 0 <= at < blocks.size and board.is_sound(blocks)
  require board.has_no_room_to_grow(blocks, blocks[at])
  claim is_as_long_as_it_can_be(
    board.page,
    board.stories[blocks[at].story],
    placements[at],
    blocks[at].shape.paragraphs,
    placements,
    board.keeps_headlines_apart,
  )

  block = blocks[at]
  story = board.stories[block.story]
  prove every more: Int {
    every rows: Int {
      setting = Setting { ..block.shape.setting(), paragraphs: more }
      if more > block.shape.paragraphs
          and rows >= 1
          and fits_in(story, setting, rows)
          and not fits_in(story, setting, rows - 1) {
        not could_grow(board.page, placements[at], rows, placements, board.keeps_headlines_apart)
      }
    }
  } by {
    depth_has_no_room(
      board,
      blocks,
      placements,
      at,
      Setting { ..block.shape.setting(), paragraphs: more },
      rows,
    )
  }
}

proof fn depth_has_no_room(
  board: Board,
  blocks: [Block],
  placements: [Placement],
  at: Int,
  setting: Setting,
  rows: Int,
) {
  require placements.size == blocks.size and are_placements_of(placements, blocks)
  require 0 <= at < blocks.size and board.is_sound(blocks)
  require board.has_no_room_to_grow(blocks, blocks[at])
  require setting.span == blocks[at].shape.span and setting.picture == blocks[at].shape.picture
  require setting.paragraphs > blocks[at].shape.paragraphs and rows >= 1
  require fits_in(board.stories[blocks[at].story], setting, rows)
  require not fits_in(board.stories[blocks[at].story], setting, rows - 1)
  claim not could_grow(board.page, placements[at], rows, placements, board.keeps_headlines_apart)

  if not could_grow(board.page, placements[at], rows, placements, board.keeps_headlines_apart) {
    return
  }

  block = blocks[at]
  story = board.stories[block.story]
  prove any each in board.shapes[block.story] { each.stands_for(setting) and each.rows <= rows }
  longer = board.shapes[block.story].first_where(
    each => each.stands_for(setting) and each.rows <= rows
  ) else return

  // That shape is just as deep as this block, and no shallower than the story's own.
  fewer_fit(story, setting, longer.paragraphs, longer.rows, rows - 1)
  fewer_fit(story, block.shape.setting(), longer.paragraphs, rows, block.shape.rows - 1)
  blocks_could_grow(board, blocks, placements, at, longer)
}

// Fewer paragraphs fit wherever more do, and in any deeper block.
proof fn fewer_fit(story: Story, fewer: Setting, paragraphs: Int, rows: Int, deeper: Int) {
  require is_valid_story(story) and is_allowed(story, fewer) and fewer.paragraphs <= paragraphs
  require fits_in(story, Setting { ..fewer, paragraphs }, rows)
  claim if rows <= deeper { fits_in(story, fewer, deeper) }
}

proof fn blocks_could_grow(
  board: Board,
  blocks: [Block],
  placements: [Placement],
  at: Int,
  longer: Shape,
) {
  require placements.size == blocks.size and are_placements_of(placements, blocks)
  require 0 <= at < blocks.size and board.is_sound(blocks)
  require longer.columns == blocks[at].shape.columns
    and longer.headline_rows == blocks[at].shape.headline_rows
  require longer.rows >= blocks[at].shape.rows
  require could_grow(
    board.page,
    placements[at],
    longer.rows,
    placements,
    board.keeps_headlines_apart,
  )
  claim has_room_to_grow(board.sheet(), blocks, blocks[at], longer)

  block = blocks[at]
  prove every i in 0..blocks.size {
    one = after_growth(blocks[i], block, longer)
    one.rect() == once_grown(placements[i].block, placements[at].block, longer.rows)
  } by {
    prove if i < at { board.are_sound_together(blocks[i], block) }
    prove if i > at { board.are_sound_together(block, blocks[i]) }
    cells_show_contact(blocks[i].rect(), block.rect())
    cells_show_contact(block.rect(), blocks[i].rect())
  }

  prove every i in 0..blocks.size {
    board.sheet().is_open([], after_growth(blocks[i], block, longer))
  } by {
    one = after_growth(blocks[i], block, longer)
    prove is_in_free_space(board.page, one.rect())
    prove every notice in board.page.notices { not overlap(notice, one.rect()) } by {
      cells_show_contact(notice, one.rect())
    }
  }

  prove every i in 0..blocks.size {
    every j in 0..blocks.size {
      if i != j {
        not board.sheet()
          .clash(after_growth(blocks[j], block, longer), after_growth(blocks[i], block, longer))
      }
    }
  } by {
    (one, other) = (after_growth(blocks[i], block, longer), after_growth(blocks[j], block, longer))
    prove placements[i].story != placements[j].story
    cells_show_contact(other.rect(), one.rect())
    cells_show_contact(other.headline(), one.headline())
  }
}

spec fn after_growth(other: Block, block: Block, longer: Shape) -> Block {
  if other.story == block.story { return Block { ..block, shape: longer } }
  if other.row < block.row + block.shape.rows {
    other
  } else {
    lowered(other, longer.rows - block.shape.rows)
  }
}

proof fn cut_is_needed(board: Board, blocks: [Block], placements: [Placement], at: Int) {
  require placements.size == blocks.size and are_placements_of(placements, blocks)
  require 0 <= at < blocks.size and board.is_sound(blocks) and blocks[0].story == board.lead
  require board.runs_all_it_can(blocks, blocks[at])
  claim is_rightly_cut(
    board.page,
    board.stories[blocks[at].story],
    placements[at],
    blocks[at].shape.paragraphs,
    placements,
    board.keeps_headlines_apart,
  )

  Block { story, shape, .. } = blocks[at]
  other_blocks = blocks.filter(other => other.story != story)
  others = placements.filter(other => other.story != story)

  prove every spot: Spot {
    if spot.setting.picture == shape.picture
        and spot.setting.paragraphs > shape.paragraphs
        and spot.block.row >= board.top_row
        and (story != board.lead or spot.block.row == board.top_row) {
      not could_run_among(
        board.page,
        board.stories[story],
        spot,
        others,
        board.keeps_headlines_apart,
      )
    }
  } by {
    shapes_are_enough(board, other_blocks, others, story, shape.and_more(), spot)
  }
}
