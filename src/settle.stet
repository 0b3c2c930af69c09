// Finishes what a search proposes, by taking each improvement that needs no search. This is what
// keeps the package's promises when the budget runs out.
import ./board { Block, Board }
import ./merit { best_block, merit }

// Returns the blocks in order of rank. The loop ends because a round that changes anything either
// places a more important story than any that it removes, or runs more paragraphs of the same ones,
// or runs as many and raises their merit.
pub fn settle(board: Board, proposal: [Block]) -> List<Block> {
  claim board.is_sound(result) and board.is_full(result, board.stories.size)

  var blocks = copy proposal
  loop {
    next = seat_by_rank(board, improve_each(board, copy blocks))
    if next == blocks {
      // This comes last, since another story has the first call on any room.
      blocks = restore_cuts(board, copy next)
      if blocks == next { return next }
    } else {
      blocks = next
    }
  }
}

// Gives each story its best block while the others stay put, which lifts it into a hole, restores
// what was cut or brings it onto the page. It never cuts more, which could undo `restore_cuts`.
fn improve_each(board: Board, take blocks: List<Block>) -> List<Block> {
  for story in 0..board.stories.size {
    current = blocks.find_where(block => block.story == story).map(at => blocks.remove(at))
    best = best_block(board, blocks, story, current?.shape.paragraphs else 1)
    if current is some(block)
        and not (best is some(rival) and merit(board, rival) > merit(board, block)) {
      blocks.push(block)
    } else if best is some(block) {
      blocks.push(block)
    }
  }

  blocks
}

// Gives each story back what was cut, as far as the blocks below it can move down to make way. The
// search may cut a story just to lift those, and leave the space blank.
fn restore_cuts(board: Board, take blocks: List<Block>) -> List<Block> {
  for story in blocks.map(block => block.story) {
    loop { blocks = lengthen(board, blocks, story) else break }
  }

  blocks
}

// Returns the blocks with one story at its next depth, in the same place. None of the others moves
// sideways, or down by more than the story has grown.
fn lengthen(board: Board, blocks: [Block], story: Int) -> List<Block>? {
  block = blocks.first_where(each => each.story == story) else panic("the story is on the page")
  longer = try board.shapes[story].first_where(shape => {
    shape.span == block.shape.span
      and shape.picture == block.shape.picture
      and shape.paragraphs > block.shape.paragraphs
  })

  foot = block.rect().bottom()
  from_the_top = blocks.sorted_by(other => other.row)
  var laid = from_the_top.filter(other => other.story != story and other.row < foot)
  grown = Block { ..block, shape: longer }
  if not board.allows(laid, grown) { return none }
  laid.push(grown)

  growth = longer.rows - block.shape.rows
  for below in from_the_top.filter(other => other.row >= foot) {
    moved = board.highest_block(laid, below.story, below.shape, below.column)
    if moved.row > below.row + growth or not board.page.holds(moved.rect()) { return none }
    laid.push(moved)
  }

  laid
}

// Builds the page again from the most important story down. A story keeps its proposed block if
// that has one of its shapes and is allowed, and otherwise takes any room, even if a less important
// story wanted it.
fn seat_by_rank(board: Board, proposal: [Block]) -> List<Block> {
  claim board.is_sound(result) and board.is_full(result, board.stories.size)

  var seated = List<Block>()
  for story in 0..board.stories.size {
    invariant board.is_sound(seated) and every block in seated { block.story < story }
    invariant board.is_full(seated, story)

    if proposal.first_where(each => each.story == story) is some(block)
        and board.shapes[story].has(block.shape)
        and board.allows(seated, block) {
      seated.push(block)
    } else if best_block(board, seated, story) is some(block) {
      seated.push(block)
    }
  }

  seated
}
