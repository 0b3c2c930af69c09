// Why a story whose shapes have no room is rightly held over, or rightly cut.
part of layout

// If none of a story's shapes that run this much has room, then it couldn't run as much in any spot
// at a row where it may start.
proof fn shapes_are_enough(
  board: Board,
  blocks: [Block],
  others: [Placement],
  story: Int,
  least: Least,
  spot: Spot,
) {
  require 0 <= story < board.stories.size and board.has_no_room(blocks, story, least)
  require every block in blocks {
    any placed in others { is_placement_of(placed, block) }
  }

  claim if spot.setting.paragraphs >= least.paragraphs
      and (spot.setting.picture is not none or not least.needs_picture)
      and spot.block.row >= board.top_row
      and (story != board.lead or spot.block.row == board.top_row) {
    not could_run_among(board.page, board.stories[story], spot, others, board.keeps_headlines_apart)
  }

  if not could_run_among(
    board.page,
    board.stories[story],
    spot,
    others,
    board.keeps_headlines_apart,
  ) {
    return
  }

  has_shape_for(board.page, board.stories[story], board.shapes[story], spot)
  shape = board.shapes[story].first_where(
    each => each.stands_for(spot.setting) and each.rows <= spot.block.rows
  ) else return
  block = Block { story, shape, column: spot.block.column, row: spot.block.row }
  prove shape.suits(board.stories[story])
  prove shape.columns == spot.block.columns and shape.rows >= 1
  prove every notice in board.page.notices { not overlap(notice, block.rect()) } by {
    cells_show_contact(notice, spot.block)
  }

  prove every other in blocks { not board.sheet().clash(other, block) } by {
    cells_show_contact(other.rect(), spot.block)
    cells_show_contact(other.headline(), block.headline())
  }

  prove if block.row >= board.top_row { board.sheet().is_open(blocks, block) }
}

proof fn cut_is_needed(board: Board, blocks: [Block], placements: [Placement], at: Int) {
  require placements.size == blocks.size and are_placements_of(placements, blocks)
  require 0 <= at < blocks.size and board.is_sound(blocks) and blocks[0].story == board.lead
  require board.runs_all_it_can(blocks, blocks[at])
  claim is_rightly_cut(
    board.page,
    board.stories[blocks[at].story],
    placements[at],
    blocks[at].shape.paragraphs,
    placements,
    board.keeps_headlines_apart,
  )

  Block { story, shape, .. } = blocks[at]
  other_blocks = blocks.filter(other => other.story != story)
  others = placements.filter(other => other.story != story)

  prove every spot: Spot {
    if spot.setting.picture == shape.picture
        and spot.setting.paragraphs > shape.paragraphs
        and spot.block.row >= board.top_row
        and (story != board.lead or spot.block.row == board.top_row) {
      not could_run_among(
        board.page,
        board.stories[story],
        spot,
        others,
        board.keeps_headlines_apart,
      )
    }
  } by {
    shapes_are_enough(board, other_blocks, others, story, shape.and_more(), spot)
  }
}
