// Arranges one page of an edition by the preferences of a single page, once its cuts are settled.
import random { Rng }
import ../board { Block }
import ../merit { height_of_cut, merit_of_place }
import ../page { Page }
import ../plan { place, plan_of }
import ../shape { Shape }
import ../walk { Goal, best_that_fits }
import ./book { Book }
import ./judge { misled_story }
import ./run { Run, move_blocks }

// Gives a page the best arrangement that a walk from this one comes across, unless that would break
// rule 2 on an earlier page. Returns the steps that it took.
pub fn polish(book: Book, edit runs: List<Run>, page: Int, steps: Int, edit rng: Rng) -> Int {
  claim place.calls.size <= result <= max(steps, 0)

  Page { columns, rows, .. } = book.pages[page]

  // From here on, a story goes by its rank among those on the page.
  var ranks = List<Int>(), start = List<Block>(), shapes = List<List<Shape>>()
  for run in runs {
    block = run.block_on(page) else continue
    way = book.way(block.story, run.jump_after()) else panic("a run takes one of its story's ways")
    own = if page == run.start.page { way.starts } else { way.rests }
    shapes.push(
      own.filter(
        shape => shape.runs(block.shape.as_much())
          and shape.columns <= columns
          and shape.rows <= rows
      )
    )
    start.push(Block { ..block, story: ranks.size })
    ranks.push(block.story)
  }

  if start.size < 2 or steps <= 2 * start.size { return 0 }
  sheet = book.sheet(page, start[0].row)
  goal = Goal { to_beat: start, overflow_cost: 100.0, steps: steps - start.size }
  (best, taken) = best_that_fits(sheet, shapes, plan_of(sheet, start), goal, edit rng, block => {
    merit_of_place(sheet.page, block)
      - height_of_cut(sheet.page, book.stories[ranks[block.story]], block)
  })

  var polished = copy runs
  move_blocks(edit polished, page, best.map(block => Block { ..block, story: ranks[block.story] }))
  if misled_story(book, polished) is none { runs = polished }
  start.size + taken
}
