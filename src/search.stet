// Chooses the stories for a page, and proposes a block for each.
import random { Rng }
import ./board { Block, Board }
import ./budget { Fund }
import ./merit { best_block, merit, merit_once_cut }
import ./plan { Pick, place, plan_of }
import ./shape { Least, Shape, shallowest_at_each_span }
import ./walk { Goal, best_that_fits, first_that_fits }

pub data Proposal { blocks: List<Block>, steps: Int }

// Each walk starts from the best layout so far, so that one which strays doesn't waste the budget.
const walks = 4

type Search { board: read Board, rng: Rng, steps: Int = 0 }

// Spends up to three quarters of the budget on choosing the stories, and the rest on cutting and
// arranging them well.
pub fn propose(board: Board, budget: Int) -> Proposal {
  claim 0 <= result.steps <= max(budget, 0)
  claim place.calls.size <= result.steps

  // No story is left without steps to look for room, whatever those ahead of it have spent.
  claim before Search.squeeze(_, _, _, _, steps) {
    steps >= budget / 4 / max(board.stories.size, 1)
  }

  var search = Search { board, rng: random.new(0) }
  var blocks = search.choose_stories(budget)

  // Merit decides which stories keep a picture and which are continued, and rank decides the cuts.
  // Cuts matter more than the arrangement, so they have two thirds of what the first walk leaves.
  blocks = search.polish(board.shapes, blocks, (budget - search.steps) / walks, merit)
  fill_holes(board, edit blocks)
  blocks = search.give_back(blocks, (budget - search.steps) / 3 * 2)

  // From here on, no story may run any less, however much that would lift the others.
  as_full = shapes_that_run(board, blocks, blocks.map(block => block.shape.as_much()))
  for left in reverse 1..walks {
    blocks = search.polish(as_full, blocks, (budget - search.steps) / left, merit_once_cut)
  }

  Proposal { blocks, steps: search.steps }
}

// Takes the stories in order of rank. One that doesn't fit as things stand gets a share of the
// budget, to look for another arrangement of those already chosen that has room for it.
fn Search.choose_stories(edit self, budget: Int) -> List<Block> {
  proved require @steps == 0
  claim 0 <= @steps <= max(budget, 0) and place.calls.size <= @steps

  board = @board
  tightest = board.shapes.map(shapes => shallowest_at_each_span(shapes))
  var blocks = List<Block>(), cells_left = board.page.free_cells()
  var fund = Fund.for_stories(budget, board.stories.size)
  for story, shapes in tightest {
    invariant place.calls.size <= @steps and @steps == fund.spent and fund.has_paid_at_most(story)

    smallest = shapes.min_by(shape => shape.area()) else continue
    if smallest.area() > cells_left { continue }
    if best_block(board, blocks, story) is some(block) {
      blocks.push(block)
    } else {
      if best_block(board, [], story) is none { continue }
      steps_before = @steps
      squeezed = @squeeze(tightest, blocks, Pick { story, shape: smallest }, fund.share())
      fund.spend(@steps - steps_before)
      blocks = squeezed else continue
    }

    cells_left -= smallest.area()
  }

  blocks
}

// Looks for a way to get one more story onto the page, along with all those that are there.
fn Search.squeeze(
  edit self,
  shapes: [List<Shape>],
  placed: [Block],
  newcomer: Pick,
  steps: Int,
) -> List<Block>? {
  claim old @steps <= @steps <= old @steps + max(steps, 0)
  claim place.calls.size <= @steps - old @steps

  if not affords_a_trial(steps, placed) { return none }
  start = @counted_plan(placed) + [newcomer]
  @make_room(shapes, start, steps - placed.size)
}

// Brings in each waiting story that a hole can take, since it has the first call on that room.
fn fill_holes(board: Board, edit blocks: List<Block>) {
  var blank_cells = board.page.free_cells() - blocks.sum(block => block.shape.area())
  for story, shapes in board.shapes {
    if shapes.all(shape => shape.area() > blank_cells) { continue }
    if blocks.any(block => block.story == story) { continue }
    block = best_block(board, blocks, story) else continue
    blocks.push(block)
    blank_cells -= block.shape.area()
  }
}

// Gives back what was cut, in order of rank, and returns the blocks in that order. To make room, a
// less important story may be cut as far as its editor allowed, but no story loses its picture or
// is newly continued.
fn Search.give_back(edit self, start: [Block], steps: Int) -> List<Block> {
  claim old @steps <= @steps <= old @steps + max(steps, 0)
  claim place.calls.size <= @steps - old @steps

  board = @board
  last_step = @steps + max(steps, 0)
  var blocks = start.sorted_by(block => block.story)

  // What each block has to keep while another is given more.
  var owed = blocks.map(block => Least { ..block.shape.as_much(), paragraphs: 1 })
  to_finish = blocks.map(block => board.stories[block.story].fewest_to_finish())
  for at, block in blocks {
    if block.shape.paragraphs >= to_finish[at] { owed[at].paragraphs = to_finish[at] }
  }

  // Any story is trimmed sooner than one is continued.
  for at in 0..start.size {
    finished = Least { ..owed[at], paragraphs: to_finish[at] }
    if @grant(edit blocks, owed, at, finished, last_step) { owed[at] = finished }
  }

  // A story's picture comes before its paragraphs.
  for at in 0..start.size {
    _ = @grant(edit blocks, owed, at, Least { ..owed[at], needs_picture: true }, last_step)
    while @grant(edit blocks, owed, at, blocks[at].shape.and_more(), last_step) {}
    owed[at] = blocks[at].shape.as_much()
  }

  blocks
}

// Looks for a layout in which `blocks[at]` runs what's wanted, and each other block what it's owed.
// Returns whether it found one, and otherwise leaves the blocks alone.
fn Search.grant(
  edit self,
  edit blocks: List<Block>,
  owed: [Least],
  at: Int,
  wanted: Least,
  last_step: Int,
) -> Bool {
  claim old @steps <= @steps <= max(old @steps, last_step)
  claim place.calls.size <= @steps - old @steps

  board = @board
  Block { story, shape, .. } = blocks[at]
  if shape.runs(wanted) { return true }
  if best_block(board, [], story, wanted) is none { return false }
  if best_block(board, blocks.filter(other => other.story != story), story, wanted) is some(block) {
    blocks[at] = block
    return true
  }

  // A search that fails spends all of its share, so each leaves most of the steps for the next.
  share = (last_step - @steps) / min(2 * (blocks.size - at), 8)
  if not affords_a_trial(share, blocks) { return false }

  var leasts = copy owed
  leasts[at] = wanted
  tightest = shapes_that_run(board, blocks, leasts).map(shapes => shallowest_at_each_span(shapes))
  least_cells = tightest.sum(shapes => shapes.map(each => each.area()).min() else 0)
  if least_cells > board.page.free_cells() { return false }

  grown = tightest[story].min_by(each => (each.span != shape.span, each.area()))
    else panic("it has a shape that fits alone")
  start = @counted_plan(blocks).map(pick => {
    if pick.story == story { Pick { ..pick, shape: grown } } else { pick }
  })

  found = @make_room(tightest, start, share - blocks.size) else return false
  blocks = found.sorted_by(block => block.story)
  true
}

// Returns each story's shapes that run the least that's given for its block, if it has one.
fn shapes_that_run(board: Board, blocks: [Block], leasts: [Least]) -> List<List<Shape>> {
  var shapes = List.filled(board.stories.size, List<Shape>())
  for at, block in blocks {
    shapes[block.story] = board.shapes[block.story].filter(shape => shape.runs(leasts[at]))
  }

  shapes
}

// Returns the first layout that stays on the page, of those that a walk from this plan comes
// across.
fn Search.make_room(edit self, shapes: [List<Shape>], start: [Pick], steps: Int) -> List<Block>? {
  claim old @steps <= @steps <= old @steps + max(steps, 0)
  claim place.calls.size <= @steps - old @steps

  (found, taken) = first_that_fits(@board.sheet(), shapes, start, steps, edit @rng)
  @steps += taken
  found
}

// Returns the best layout of the same stories that a walk from this one comes across.
fn Search.polish(
  edit self,
  shapes: [List<Shape>],
  start: [Block],
  steps: Int,
  rate: fn(Board, Block) -> F64,
) -> List<Block> {
  claim old @steps <= @steps <= old @steps + max(steps, 0)
  claim place.calls.size <= @steps - old @steps

  // A story that's alone already has its best block.
  if start.size < 2 or not affords_a_trial(steps, start) { return start }
  board = @board
  plan = @counted_plan(start)

  // A paragraph that hangs off the page has to cost more than cutting it would.
  overflow_cost = 40.0 + F64(start.sum(block => board.stories[block.story].paragraph_count()))
  goal = Goal { to_beat: start, overflow_cost, steps: steps - start.size }
  (best, taken) =
    best_that_fits(board.sheet(), shapes, plan, goal, edit @rng, block => rate(board, block))
  @steps += taken
  best
}

// Finding the plan of a layout lays each of its blocks again.
fn Search.counted_plan(edit self, blocks: [Block]) -> List<Pick> {
  claim @steps == old @steps + blocks.size and place.calls.size <= blocks.size

  @steps += blocks.size
  plan_of(@board.sheet(), blocks)
}

// Whether there are steps to find the plan of these blocks, and then to lay them and one more.
fn affords_a_trial(steps: Int, blocks: [Block]) -> Bool { steps > 2 * blocks.size }
