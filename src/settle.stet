// Finishes what a search proposes, by taking each improvement that needs no search. This is what
// keeps the package's promises when the budget runs out.
import ./board { Block, Board }
import ./merit { best_block, merit }

// Returns the blocks in order of rank. The loop ends because a round that changes anything either
// places a more important story than any that it removes, or raises the merit of the same ones.
pub fn settle(board: Board, proposal: [Block]) -> List<Block> {
  claim board.is_sound(result) and board.is_full(result, board.stories.size)

  var blocks = copy proposal
  loop {
    next = seat_by_rank(board, improve_each(board, copy blocks))
    if next == blocks { return next }
    blocks = next
  }
}

// Gives each story its best block while the others stay put, which lifts it into a hole, restores
// what was cut or brings it onto the page.
fn improve_each(board: Board, take blocks: List<Block>) -> List<Block> {
  for story in 0..board.stories.size {
    current = blocks.find_where(block => block.story == story).map(at => blocks.remove(at))
    best = best_block(board, blocks, story)
    if current is some(block)
        and not (best is some(rival) and merit(board, rival) > merit(board, block)) {
      blocks.push(block)
    } else if best is some(block) {
      blocks.push(block)
    }
  }

  blocks
}

// Builds the page again from the most important story down. A story keeps its proposed block if
// that has one of its shapes and is allowed, and otherwise takes any room, even if a less important
// story wanted it.
fn seat_by_rank(board: Board, proposal: [Block]) -> List<Block> {
  claim board.is_sound(result) and board.is_full(result, board.stories.size)

  var seated = List<Block>()
  for story in 0..board.stories.size {
    invariant board.is_sound(seated) and every block in seated { block.story < story }
    invariant board.is_full(seated, story)

    if proposal.first_where(each => each.story == story) is some(block)
        and board.shapes[story].has(block.shape)
        and board.allows(seated, block) {
      seated.push(block)
    } else if best_block(board, seated, story) is some(block) {
      seated.push(block)
    }
  }

  seated
}
