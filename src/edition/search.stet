// Chooses the stories for an edition, and proposes a run for each.
import random { Rng }
import ../plan { place }
import ../shape { Least, Shape }
import ./book { Book }
import ./draft { Draft, Terms }
import ./run { Run, Standing }
import ./seat { best_run }

pub data Proposal { runs: List<Run>, steps: Int }

// The runs are in order of rank, and always keep rules 1, 2 and 5.
type Search { book: read Book, rng: Rng, runs: List<Run> = [], steps: Int = 0 }

pub fn propose(book: Book, budget: Int) -> Proposal {
  claim place.calls.size <= result.steps <= max(budget, 0)

  var search = Search { book, rng: random.new(0) }
  search.choose_stories(budget)
  Proposal { runs: search.runs, steps: search.steps }
}

// Takes the stories in order of rank. One that doesn't fit as things stand gets a share of the
// budget, to look for room by cutting and moving the others. The first to ask get the most, from a
// quarter of the budget. Another quarter is split evenly, so that each has some steps.
fn Search.choose_stories(edit self, budget: Int) {
  proved require @steps == 0
  claim place.calls.size <= @steps <= max(budget, 0)

  book = @book
  least_share = budget / 4 / max(book.stories.size, 1)
  var spare_cells = book.free_cells.sum(cells => i128(cells))
  for story in 0..book.stories.size {
    invariant place.calls.size <= @steps <= max(budget / 4, 0) + story * max(least_share, 0)

    cells = fewest_cells(book, story, Standing {}) else continue
    if cells > spare_cells { continue }
    if best_run(book, @runs, story) is some(run) {
      @runs.push(run)
    } else {
      share = max((budget / 4 - @steps) / 4, least_share)
      if share <= @runs.size or best_run(book, [], story) is none { continue }
      terms = @terms(0)
      if not @house(terms, copy @runs, [story], share) { continue }
    }

    spare_cells -= cells
  }
}

// The stories that can't move keep what they have, and the front page keeps its lead.
fn Search.terms(self, first_movable: Int) -> Terms {
  var owed = List.filled(@book.stories.size, Standing {})
  if @runs.first_where(run => run.start.page == 0) is some(lead) {
    owed[lead.story()].start_page = 0
  }

  for run in @runs {
    if run.story() < first_movable { owed[run.story()] = run.standing() }
  }

  Terms { owed, first_movable }
}

// Looks for an edition that adds some stories to those that are `kept`. Returns whether it found
// one, and otherwise leaves the runs alone.
fn Search.house(edit self, terms: Terms, kept: [Run], stories: [Int], steps: Int) -> Bool {
  claim place.calls.size <= @steps - old @steps <= max(steps, 0)

  var draft = Draft(@book, kept, terms)
  (found, taken) = draft.house(stories, steps, edit @rng)
  @steps += taken
  @runs = found else return false
  true
}

// The fewest cells in which a story can have the picture and paragraphs that it's owed.
fn fewest_cells(book: Book, story: Int, owed: Standing) -> Int? {
  book.ways[story]
    .filter_map(way => {
      if way.jump_after is none { return least_area(way.starts, owed.least()) }
      some(
        (try least_area(way.starts, Least { needs_picture: owed.has_picture }))
          + (try least_area(way.rests, Least { paragraphs: owed.paragraphs }))
      )
    })
    .min()
}

fn least_area(shapes: [Shape], least: Least) -> Int? {
  shapes.filter(shape => shape.runs(least)).map(shape => shape.area()).min()
}
