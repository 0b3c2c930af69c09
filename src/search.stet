// Chooses the stories for a page, and a block for each.
import ./board { Block, Board }
import ./merit { best_block }

// Gives each story in turn the best block that the more important ones have left.
pub fn choose_blocks(board: Board) -> List<Block> {
  var blocks = List<Block>()
  for story in 0..board.stories.size {
    if best_block(board, blocks, story) is some(block) { blocks.push(block) }
  }

  blocks
}
