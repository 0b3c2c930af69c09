// Why a story whose shapes have no room is rightly held over.
part of layout

// If none of a story's shapes has room, then it couldn't run in any spot.
proof fn shapes_are_enough(
  board: Board,
  blocks: [Block],
  ahead: [Placement],
  story: Int,
  spot: Spot,
) {
  require 0 <= story < board.stories.size and board.has_no_room(blocks, story)
  require ahead.size == blocks.size and are_placements_of(ahead, blocks)
  require story < board.lead
    or (story > board.lead and blocks.size > 0 and blocks[0].row == board.top_row)
  claim not could_run(board.page, board.stories[story], spot, ahead, board.keeps_headlines_apart)

  if not could_run(board.page, board.stories[story], spot, ahead, board.keeps_headlines_apart) {
    return
  }

  has_shape_for(board.page, board.stories[story], board.shapes[story], spot)
  shape = board.shapes[story].first_where(
    each => each.span == spot.setting.span and each.rows <= spot.block.rows
  ) else return
  block = Block { story, shape, column: spot.block.column, row: spot.block.row }
  prove every at, other in blocks { not board.clash(other, block) } by {
    prove ahead[at].block == other.rect() and ahead[at].headline == other.headline()
    cells_show_contact(other.rect(), spot.block)
    cells_show_contact(other.headline(), block.headline())
  }

  prove board.could_take(blocks, block)
}
