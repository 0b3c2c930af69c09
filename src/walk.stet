// A random walk among plans, by simulated annealing. It always accepts a better plan, and accepts a
// worse one less often as it runs out of steps.
import random { Rng }
import ./board { Block }
import ./page { Page }
import ./plan { Pick, place, place_next, vary }
import ./shape { Shape }
import ./sheet { Sheet }

// The temperature starts at `hot` and ends at `cold`. It's in the units of the cost, and is the
// typical rise in cost that's accepted.
data Schedule { steps: Int, hot: F64, cold: F64 }

// Returns the first layout that stays on the page, of those that a walk from this plan comes
// across, and the steps that it took.
pub fn first_that_fits(
  sheet: Sheet,
  shapes: [List<Shape>],
  start: [Pick],
  steps: Int,
  edit rng: Rng,
) -> (List<Block>?, Int) {
  claim place.calls.size <= result.1 <= max(steps, 0)

  var found: List<Block>? = none

  // On a short page, even one row is a large share, and the walk has to be able to climb that.
  hot = max(0.01, 1.0 / F64(sheet.page.rows))
  schedule = Schedule { steps, hot, cold: hot / 5.0 }
  taken = walk(sheet, shapes, start, schedule, edit rng, blocks => {
    excess = overflow(sheet.page, blocks)
    if excess > 0.0 { return excess }
    found = copy blocks
    none
  })

  (found, taken)
}

// `overflow_cost` is the merit that a layout loses if a whole page's area hangs off the bottom.
pub data Goal { to_beat: [Block], overflow_cost: F64, steps: Int }

// Returns the layout with the most merit, and the steps that it took. The walk may pass through
// layouts that overflow, since on a full page there's seldom another way between two.
pub fn best_that_fits(
  sheet: Sheet,
  shapes: [List<Shape>],
  start: [Pick],
  goal: Goal,
  edit rng: Rng,
  rate: fn(Block) -> F64,
) -> (List<Block>, Int) {
  claim place.calls.size <= result.1 <= max(goal.steps, 0)

  var best = copy goal.to_beat, best_merit = total_merit(goal.to_beat, rate)
  schedule = Schedule { steps: goal.steps, hot: 0.5, cold: 0.05 }
  taken = walk(sheet, shapes, start, schedule, edit rng, blocks => {
    score = total_merit(blocks, rate)
    excess = overflow(sheet.page, blocks)
    if excess == 0.0 and score > best_merit { (best, best_merit) = (copy blocks, score) }
    goal.overflow_cost * excess - score
  })

  (best, taken)
}

fn total_merit(blocks: [Block], rate: fn(Block) -> F64) -> F64 {
  var total = 0.0
  for block in blocks { total += rate(block) }
  total
}

// The area that hangs off the bottom, as a share of the page's.
fn overflow(page: Page, blocks: [Block]) -> F64 {
  var cells = 0.0
  for block in blocks {
    cells += F64(max(block.rect().bottom() - page.rows, 0)) * F64(block.shape.columns)
  }

  cells / F64(page.columns * page.rows)
}

// Walks toward lower costs, among plans whose lead is at the top row. It calls `visit` with the
// blocks of each one that it tries, which returns their cost, or none to stop. Returns the steps
// that it took, where a step lays one block.
fn walk(
  sheet: Sheet,
  shapes: [List<Shape>],
  start: [Pick],
  schedule: Schedule,
  edit rng: Rng,
  visit: fn([Block]) -> F64?,
) -> Int {
  claim 0 <= result <= max(schedule.steps, 0)
  claim place.calls.size <= result

  var plan = List<Pick>(), blocks = List<Block>(), cost = F64.infinity()
  var trial = copy start, trial_blocks = List<Block>(), steps = 0
  while 1 <= trial.size <= schedule.steps - steps {
    // Blocks before the first change stay where they were.
    var same = 0
    while same < plan.size and plan[same] == trial[same] { same += 1 }
    steps += max(trial.size - same, 1)
    trial_blocks.clear()
    trial_blocks.extend(blocks[..same])
    for _ in same..trial.size { trial_blocks.push(place_next(sheet, trial, trial_blocks)) }

    if same < trial.size and trial_blocks[0].row == sheet.top_row {
      trial_cost = visit(trial_blocks) else break
      if trial_cost <= cost - schedule.temperature(steps) * (1.0 - rng.float()).ln() {
        swap(edit plan, edit trial)
        swap(edit blocks, edit trial_blocks)
        cost = trial_cost
      }
    }

    trial.clear()
    trial.extend(if plan.is_empty() { start } else { plan })
    for _ in 0..=rng.below(3) { vary(edit trial, shapes, sheet.page.columns, edit rng) }
  }

  steps
}

fn Schedule.temperature(self, steps: Int) -> F64 {
  @hot * (@cold / @hot).pow(F64(steps) / F64(@steps))
}
