// How good a block is. Merit only chooses among layouts of the same stories, so no amount of it can
// push a story off the page.
import ./board { Block, Board }
import ./page { Page }
import ./shape { Least }
import ./sheet { Request }
import ./story { Story }

// For covering the whole page. Ink counts twice as much at the top as at the bottom, which makes
// the holes sink.
const fill_weight = 2.0

// These are for the first story, and shrink with rank.
const height_weight = 1.0
const picture_weight = 1.5
const width_weight = 0.2
const left_weight = 0.1

// These are for any story, and are up to twice as much for an important one.
const paragraph_cost = 0.15
const jump_cost = 0.4

pub fn merit(board: Board, block: Block) -> F64 {
  story = board.stories[block.story]
  shape = block.shape
  cuts = paragraph_cost * F64(story.paragraph_count() - shape.paragraphs)
    + (if story.is_continued_after(shape.paragraphs) { jump_cost } else { 0.0 })

  merit_of_place(board.page, block) - (1.0 + importance_of(block)) * cuts
}

// All of a block's merit but the cost of its cuts.
pub inline fn merit_of_place(page: Page, block: Block) -> F64 {
  shape = block.shape
  columns = F64(page.columns)
  rows = F64(page.rows)
  importance = importance_of(block)

  middle = F64(block.row) + F64(shape.rows) / 2.0
  fill = F64(shape.inked_cells) / (columns * rows) * (1.0 - middle / rows / 2.0)

  prominence = height_weight * height_of(page, block)
    + (if shape.picture is none { 0.0 } else { picture_weight })
    + width_weight * F64(shape.columns) / columns
    - left_weight * importance * F64(block.column) / columns

  fill_weight * fill + importance * prominence
}

// For arranging blocks whose cuts are settled. A story's height counts only for the share of it
// that runs, or a minor one would go above better ones just because its cuts have made it short.
pub fn merit_once_cut(board: Board, block: Block) -> F64 {
  merit(board, block) - height_of_cut(board.page, board.stories[block.story], block)
}

// The merit for height that's due to the paragraphs after a block's last.
pub fn height_of_cut(page: Page, story: Story, block: Block) -> F64 {
  share_cut = 1.0 - F64(block.shape.paragraphs) / F64(story.paragraph_count())
  share_cut * importance_of(block) * height_weight * height_of(page, block)
}

fn importance_of(block: Block) -> F64 { 1.0 / F64(block.story + 1) }

fn height_of(page: Page, block: Block) -> F64 { 1.0 - F64(block.row) / F64(page.rows) }

// Returns the best block for a story that leaves the others where they are, or none if it doesn't
// fit in any shape that runs the `least` that's asked for.
pub fn best_block(board: Board, others: [Block], story: Int, least: Least = Least {}) -> Block? {
  claim if result is some(block) { block.story == story and board.may_join(others, block) }
  claim if result is none and 0 <= story < board.stories.size {
    board.has_no_room(others, story, least)
  }

  shapes = board.shapes[story].filter(shape => shape.runs(least))
  request = Request { story, shapes, leads: story == board.lead }
  from_the_top = others.sorted_by(other => other.row)
  prove every block: Block {
    board.sheet().is_open(from_the_top, block) == board.sheet().is_open(others, block)
  }

  board.sheet().best_block(from_the_top, request, block => merit(board, block))
}
