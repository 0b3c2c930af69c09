// A random walk among plans, by simulated annealing. It always accepts a better plan, and accepts a
// worse one less often as it runs out of steps.
import random { Rng }
import ./board { Block, Board }
import ./plan { Pick, place, vary }
import ./shape { Shape }

// The temperature starts at `hot` and ends at `cold`. It's in the units of the cost, and is the
// typical rise in cost that's accepted.
pub data Schedule { steps: Int, hot: F64, cold: F64 }

// Walks toward lower costs, among plans whose lead is at the top row. It calls `visit` with the
// blocks of each one that it tries, which returns their cost, or none to stop. Returns the steps
// that it took, where a step lays one block.
pub fn walk(
  board: Board,
  shapes: [List<Shape>],
  start: [Pick],
  schedule: Schedule,
  edit rng: Rng,
  visit: fn([Block]) -> F64?,
) -> Int {
  claim 0 <= result <= max(schedule.steps, 0)
  claim place.calls.size <= result

  var plan = List<Pick>(), blocks = List<Block>(), cost = F64.infinity()
  var trial = copy start, trial_blocks = List<Block>(), steps = 0
  while 1 <= trial.size <= schedule.steps - steps {
    // Blocks before the first change stay where they were.
    var same = 0
    while same < plan.size and plan[same] == trial[same] { same += 1 }
    steps += max(trial.size - same, 1)
    trial_blocks.clear()
    trial_blocks.extend(blocks[..same])
    for pick in trial[same..] { trial_blocks.push(place(board, trial_blocks, pick)) }

    if same < trial.size and trial_blocks[0].row == board.top_row {
      trial_cost = visit(trial_blocks) else break
      if trial_cost <= cost - schedule.temperature(steps) * (1.0 - rng.float()).ln() {
        swap(edit plan, edit trial)
        swap(edit blocks, edit trial_blocks)
        cost = trial_cost
      }
    }

    trial.clear()
    trial.extend(if plan.is_empty() { start } else { plan })
    for _ in 0..=rng.below(3) { vary(edit trial, shapes, board.page.columns, edit rng) }
  }

  steps
}

fn Schedule.temperature(self, steps: Int) -> F64 {
  @hot * (@cold / @hot).pow(F64(steps) / F64(@steps))
}
