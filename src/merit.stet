// How good a block is. Merit only chooses among layouts of the same stories, so no amount of it can
// push a story off the page.
import ./board { Block, Board }

// For covering the whole page. Ink counts twice as much at the top as at the bottom, which makes
// the holes sink.
const fill_weight = 2.0

// These are for the first story, and shrink with rank.
const height_weight = 1.0
const picture_weight = 1.5
const width_weight = 0.2
const left_weight = 0.1

// These are for any story, and are up to twice as much for an important one.
const paragraph_cost = 0.15
const jump_cost = 0.4

pub fn merit(board: Board, block: Block) -> F64 {
  story = board.stories[block.story]
  shape = block.shape
  columns = F64(board.page.columns)
  rows = F64(board.page.rows)
  importance = 1.0 / F64(block.story + 1)

  middle = F64(block.row) + F64(shape.rows) / 2.0
  fill = F64(shape.inked_cells) / (columns * rows) * (1.0 - middle / rows / 2.0)

  prominence = height_weight * (1.0 - F64(block.row) / rows)
    + (if shape.picture is none { 0.0 } else { picture_weight })
    + width_weight * F64(shape.columns) / columns
    - left_weight * importance * F64(block.column) / columns

  cuts = paragraph_cost * F64(story.paragraph_count() - shape.paragraphs)
    + (if story.is_continued_after(shape.paragraphs) { jump_cost } else { 0.0 })

  fill_weight * fill + importance * prominence - (1.0 + importance) * cuts
}

// Returns the best block for a story that leaves the others where they are, or none if it doesn't
// fit in any shape.
pub fn best_block(board: Board, others: [Block], story: Int) -> Block? {
  claim if result is some(block) { block.story == story and board.may_join(others, block) }

  var best: Block? = none, best_merit = -F64.infinity(), column = 0
  while column < board.page.columns {
    for shape in board.shapes[story] {
      if shape.columns > board.page.columns - column { continue }
      block = board.highest_block(others, story, shape, column)
      if not board.allows(others, block) { continue }
      score = merit(board, block)
      if score > best_merit { (best, best_merit) = (block, score) }
    }

    column = board.next_column(others, column)
  }

  best
}
