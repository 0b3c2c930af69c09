// Chooses the stories for a page, and proposes a block for each.
import random { Rng }
import ./board { Block, Board }
import ./merit { best_block, merit }
import ./plan { Pick, place, plan_of }
import ./shape { Shape }
import ./walk { Schedule, walk }

pub data Proposal { blocks: List<Block>, steps: Int }

// Each walk starts from the best layout so far, so that one which strays doesn't waste the budget.
const walks = 4

type Search { board: read Board, rng: Rng, steps: Int = 0 }

// Spends up to three quarters of the budget on choosing the stories, and the rest on arranging them
// well.
pub fn propose(board: Board, budget: Int) -> Proposal {
  claim 0 <= result.steps <= max(budget, 0)
  claim place.calls.size <= result.steps

  // No story is left without steps to look for room, whatever those ahead of it have spent.
  claim before Search.squeeze(_, _, _, _, steps) {
    steps >= budget / 4 / max(board.stories.size, 1)
  }

  var search = Search { board, rng: random.new(0) }
  var blocks = search.choose_stories(budget)

  // A story that's alone already has its best block.
  if blocks.size > 1 {
    for left in reverse 1..=walks {
      blocks = search.polish(blocks, (budget - search.steps) / left)
    }
  }

  Proposal { blocks, steps: search.steps }
}

// Takes the stories in order of rank. One that doesn't fit as things stand gets a share of the
// budget, to look for another arrangement of those already chosen that has room for it. The
// first to ask get the most, from half of the budget. A further quarter is split evenly among the
// stories, so that each has some steps even when that half is gone.
fn Search.choose_stories(edit self, budget: Int) -> List<Block> {
  proved require @steps == 0
  claim 0 <= @steps <= max(budget, 0) and place.calls.size <= @steps

  board = @board
  tightest = board.shapes.map(shapes => shallowest_at_each_span(shapes))
  var blocks = List<Block>(), spare_cells = board.page.holes([]).sum(hole => hole.area())
  least_share = budget / 4 / max(board.stories.size, 1)
  for story, shapes in tightest {
    invariant place.calls.size <= @steps <= max(budget / 2, 0) + story * max(least_share, 0)

    smallest = shapes.min_by(shape => shape.area()) else continue
    if smallest.area() > spare_cells { continue }
    if best_block(board, blocks, story) is some(block) {
      blocks.push(block)
    } else {
      if best_block(board, [], story) is none { continue }
      newcomer = Pick { story, shape: smallest }
      share = max((budget / 2 - @steps) / 4, least_share)
      blocks = @squeeze(tightest, blocks, newcomer, share) else continue
    }

    spare_cells -= smallest.area()
  }

  blocks
}

fn shallowest_at_each_span(shapes: [Shape]) -> List<Shape> {
  var found = shapes.sorted_by(shape => (shape.span, shape.rows))
  found.dedup_by(shape => shape.span)
  found
}

// Looks for a way to get one more story onto the page, along with all those that are there.
fn Search.squeeze(
  edit self,
  shapes: [List<Shape>],
  placed: [Block],
  newcomer: Pick,
  steps: Int,
) -> List<Block>? {
  claim old @steps <= @steps <= old @steps + max(steps, 0)
  claim place.calls.size <= @steps - old @steps

  if not affords_a_trial(steps, placed) { return none }
  board = @board
  start = @counted_plan(placed) + [newcomer]
  var found: List<Block>? = none

  // On a short page, even one row is a large share, and the walk has to be able to climb that.
  hot = max(0.01, 1.0 / F64(board.page.rows))
  schedule = Schedule { steps: steps - placed.size, hot, cold: hot / 5.0 }
  @steps += walk(board, shapes, start, schedule, edit @rng, blocks => {
    excess = overflow(board, blocks)
    if excess > 0.0 { return excess }
    found = copy blocks
    none
  })

  found
}

// Returns the best layout of the same stories that a walk from this one comes across. The walk may
// pass through layouts that overflow, since on a full page there's seldom another way between two.
fn Search.polish(edit self, start: [Block], steps: Int) -> List<Block> {
  claim old @steps <= @steps <= old @steps + max(steps, 0)
  claim place.calls.size <= @steps - old @steps

  if not affords_a_trial(steps, start) { return start }
  board = @board
  plan = @counted_plan(start)
  var best = copy start, best_merit = total_merit(board, start)
  schedule = Schedule { steps: steps - start.size, hot: 0.5, cold: 0.05 }

  // A paragraph that hangs off the page has to cost more than cutting it would.
  overflow_cost = 40.0 + F64(start.sum(block => board.stories[block.story].paragraph_count()))
  @steps += walk(board, board.shapes, plan, schedule, edit @rng, blocks => {
    score = total_merit(board, blocks)
    excess = overflow(board, blocks)
    if excess == 0.0 and score > best_merit { (best, best_merit) = (copy blocks, score) }
    overflow_cost * excess - score
  })

  best
}

// Finding the plan of a layout lays each of its blocks again.
fn Search.counted_plan(edit self, blocks: [Block]) -> List<Pick> {
  claim @steps == old @steps + blocks.size and place.calls.size <= blocks.size

  @steps += blocks.size
  plan_of(@board, blocks)
}

// Whether there are steps to find the plan of these blocks, and then to lay them and one more.
fn affords_a_trial(steps: Int, blocks: [Block]) -> Bool { steps > 2 * blocks.size }

fn total_merit(board: Board, blocks: [Block]) -> F64 {
  var total = 0.0
  for block in blocks { total += merit(board, block) }
  total
}

// The area that hangs off the bottom, as a share of the page's.
fn overflow(board: Board, blocks: [Block]) -> F64 {
  var cells = 0.0
  for block in blocks {
    cells += F64(max(block.rect().bottom() - board.page.rows, 0)) * F64(block.shape.columns)
  }

  cells / F64(board.page.columns * board.page.rows)
}
