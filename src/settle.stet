// Finishes what a search proposes, by taking each improvement that needs no search. This is what
// keeps the package's promises when the budget runs out.
import ./board { Block, Board, sound_blocks_never_clash }
import ./make_way { make_way }
import ./merit { best_block, merit }
import ./shape { Least }

// Returns the blocks in order of rank. The loop ends because a round that changes anything either
// places a more important story than any that it removes, or runs more paragraphs of the same ones,
// or runs as many and raises their merit.
pub fn settle(board: Board, proposal: [Block]) -> List<Block> {
  claim board.is_sound(result) and board.is_full(result, board.stories.size)
  claim every block in result { board.runs_all_it_can(result, block) }

  var blocks = copy proposal
  loop {
    next = seat_by_rank(board, improve_each(board, copy blocks))
    if next == blocks {
      // This comes last, since another story has the first call on any room.
      blocks = restore_cuts(board, next) else return next
    } else {
      blocks = next
    }
  }
}

// Gives each story its best block while the others stay put, which lifts it into a hole, restores
// what was cut or brings it onto the page. It never cuts more or drops a picture, which could
// undo what the search or `restore_cuts` gave back.
fn improve_each(board: Board, take blocks: List<Block>) -> List<Block> {
  for story in 0..board.stories.size {
    current = blocks.find_where(block => block.story == story).map(at => blocks.remove(at))
    best =
      best_block(board, blocks, story, current.map(block => block.shape.as_much()) else Least {})
    if current is some(block)
        and not (best is some(rival) and merit(board, rival) > merit(board, block)) {
      blocks.push(block)
    } else if best is some(block) {
      blocks.push(block)
    }
  }

  blocks
}

// Gives each story in turn back what was cut, as far as the blocks below it can move down to make
// way or a hole can take it. The search may cut a story just to lift it or those, and leave the
// space blank. Returns none if nothing can be given back.
fn restore_cuts(board: Board, start: [Block]) -> List<Block>? {
  proved require board.is_sound(start)
  claim if result is none {
    every block in start { board.runs_all_it_can(start, block) }
  }

  var blocks = copy start, has_restored = false
  for at in 0..start.size {
    loop {
      invariant has_restored
        or (blocks == start and every block in start[..at] { board.runs_all_it_can(start, block) })

      block = blocks[at]
      blocks = lengthen(board, blocks, block) else move_to_run_more(board, blocks, block) else break
      blocks.sort_by(each => each.story)
      has_restored = true
    }
  }

  if has_restored { blocks } else { none }
}

// Returns the blocks with one story in the best place where it runs more, at any span. None of the
// others moves.
fn move_to_run_more(board: Board, blocks: [Block], block: Block) -> List<Block>? {
  claim if result is none and 0 <= block.story < board.stories.size {
    board.has_no_hole_for_more(blocks, block)
  }

  others = blocks.filter(other => other.story != block.story)
  moved = try best_block(board, others, block.story, block.shape.and_more())
  others + [moved]
}

// Returns the blocks with one story running more in the same place. A longer block may fit where a
// shorter one doesn't, by pushing another right past a notice.
fn lengthen(board: Board, blocks: [Block], block: Block) -> List<Block>? {
  claim if result is none and board.is_sound(blocks) and blocks.has(block) {
    board.has_no_room_to_grow(blocks, block)
  }

  proof if board.is_sound(blocks) { sound_blocks_never_clash(board, blocks) }
  for shape in board.shapes[block.story] {
    if not shape.is_longer_than(block.shape) { continue }
    if make_way(board.sheet(), blocks, block, shape, :as_needed) is some(laid) { return laid }
  }

  none
}

// Builds the page again from the most important story down. A story keeps its proposed block if
// that has one of its shapes and is allowed, and otherwise takes any room, even if a less important
// story wanted it.
fn seat_by_rank(board: Board, proposal: [Block]) -> List<Block> {
  claim board.is_sound(result) and board.is_full(result, board.stories.size)

  var seated = List<Block>()
  for story in 0..board.stories.size {
    invariant board.is_sound(seated) and every block in seated { block.story < story }
    invariant board.is_full(seated, story)

    if proposal.first_where(each => each.story == story) is some(block)
        and board.shapes[story].has(block.shape)
        and board.allows(seated, block) {
      seated.push(block)
    } else if best_block(board, seated, story) is some(block) {
      seated.push(block)
    }
  }

  seated
}
