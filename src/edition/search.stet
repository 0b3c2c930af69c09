// Chooses the stories for an edition, and proposes a run for each. It then promotes each story in
// turn (promote.stet), and last arranges each page (polish.stet).
//
// ../search.stet has other stages, since a single page weighs pictures against cuts by merit, where
// an edition ranks them strictly, as a Standing.
import random { Rng }
import ../budget { Fund }
import ../plan { place }
import ../shape { Least, Shape }
import ./book { Book, Jumps }
import ./draft { Draft, Terms }
import ./judge { are_apart }
import ./polish { polish }
import ./run { Run, Standing, by_page }
import ./seat { best_run }
import ./settle { loses_a_story, seat_by_rank }

part promote

pub data Proposal { runs: List<Run>, steps: Int }

// Each walk of a page starts from its best layout so far.
const walks = 3

// The runs are in order of rank, and always keep rules 1, 2 and 5.
type Search { book: read Book, rng: Rng, runs: List<Run> = [], steps: Int = 0 }

pub fn propose(book: Book, budget: Int) -> Proposal {
  claim place.calls.size <= result.steps <= max(budget, 0)

  var search = Search { book, rng: random.new(0) }

  // In the greedy edition, each story in turn takes its best run, jump and all. That stands unless
  // it holds a story over and the search finds a better set to run.
  greedy = seat_by_rank(book, [])
  if greedy.size < book.stories.size { search.choose_stories(budget) }
  if not loses_a_story(before: search.runs, after: greedy) { search.runs = greedy }

  // Promoting changes what's printed, and polishing only where it goes on its page. So promoting
  // has three quarters of the steps that are left, and the walks share evenly what remains after
  // that.
  search.promote_each((budget - search.steps) / 4 * 3)
  for left in reverse 1..=walks { search.polish_each((budget - search.steps) / left) }
  Proposal { runs: search.runs, steps: search.steps }
}

// Takes the stories in order of rank. One that doesn't fit as things stand gets a share of the
// budget, to look for room by cutting and moving the others. A jump takes room that a later story
// may need, so none is made unless a story would otherwise be held over.
fn Search.choose_stories(edit self, budget: Int) {
  proved require @steps == 0
  claim place.calls.size <= @steps <= max(budget, 0)

  book = @book
  has_jumps = book.ways.any(ways => ways.size > 1)
  var fund = Fund.for_stories(budget, book.stories.size), jump_fund = Fund.for_jumps(budget)
  var cells_left = total_free_cells(book)
  for story in 0..book.stories.size {
    invariant place.calls.size <= @steps and @steps == fund.spent + jump_fund.spent
    invariant fund.has_paid_at_most(story) and jump_fund.has_paid_at_most(0)

    cells = fewest_cells(book, story, Standing {}) else continue
    if cells > cells_left { continue }
    is_in = @admit(story, @no_new_jumps(), edit fund)
      or (has_jumps and @admit_with_jumps(story, edit jump_fund))
    if is_in { cells_left -= cells }
  }
}

// The stories that are continued already may stay so.
fn Search.no_new_jumps(self) -> Jumps {
  :only_for(Set.of(@runs.filter(run => run.rest is not none).map(run => run.story())))
}

// Looks for room for one more story, with a share of the fund. Returns whether it found any.
fn Search.admit(edit self, story: Int, jumps: Jumps, edit fund: Fund) -> Bool {
  claim place.calls.size <= @steps - old @steps and fund.has_paid(old fund, @steps - old @steps)

  if best_run(@book, @runs, story, jumps: jumps) is some(run) {
    @runs.push(run)
    return true
  }

  (share, steps_before) = (fund.share(), @steps)
  if share <= @runs.size or best_run(@book, [], story, jumps: jumps) is none { return false }
  is_in = @house(Terms { ..@terms(0), jumps }, copy @runs, [story], share)
  fund.spend(@steps - steps_before)
  is_in
}

// This has a fund of its own, and leaves the random numbers as it found them. So until it succeeds,
// the search goes just as it would if no story could be continued.
fn Search.admit_with_jumps(edit self, story: Int, edit fund: Fund) -> Bool {
  claim place.calls.size <= @steps - old @steps and fund.has_paid(old fund, @steps - old @steps)

  rng = copy @rng
  is_in = @admit(story, :for_any, edit fund)
  @rng = rng
  is_in
}

// The stories that can't move keep what they have. The front page keeps its lead, unless a more
// important story might come to start there.
fn Search.terms(self, first_movable: Int) -> Terms {
  var owed = List.filled(@book.stories.size, Standing {})
  rival = @runs.first_where(run => {
    run.start.page == 0
      or (run.story() >= first_movable and @book.stories[run.story()].may_start_on(0))
  })

  if rival is some(lead) and lead.start.page == 0 { owed[lead.story()].start_page = 0 }

  for run in @runs {
    if run.story() < first_movable { owed[run.story()] = run.standing() }
  }

  Terms { owed, first_movable }
}

// Looks for an edition that adds some stories to those that are `kept`. Returns whether it found
// one, and otherwise leaves the runs alone.
fn Search.house(edit self, terms: Terms, kept: [Run], stories: [Int], steps: Int) -> Bool {
  claim place.calls.size <= @steps - old @steps <= max(steps, 0)

  var draft = Draft(@book, kept, terms)
  (found, taken) = draft.house(stories, steps, edit @rng)
  @steps += taken
  @runs = found else return false
  true
}

// Shares the steps evenly among the pages that have more than one block to arrange.
fn Search.polish_each(edit self, steps: Int) {
  claim place.calls.size <= @steps - old @steps <= max(steps, 0)

  last_step = @steps + max(steps, 0)
  var pages = List<Int>()
  for page, blocks in by_page(@runs, @book.pages.size) {
    if blocks.size > 1 { pages.push(page) }
  }

  for done, page in pages {
    @steps += polish(@book, edit @runs, page, (last_step - @steps) / (pages.size - done), edit @rng)
  }
}

// Ten of the largest pages have more cells than an Int can count.
fn total_free_cells(book: Book) -> i128 { book.free_cells.sum(cells => i128(cells)) }

// The fewest cells in which a story can have the picture and paragraphs that it's owed.
fn fewest_cells(book: Book, story: Int, owed: Standing) -> Int? {
  book.ways[story]
    .filter_map(way => {
      at_start = try least_area(way.starts, way.least_at_start(owed.least()))
      if way.jump_after is none { return some(at_start) }
      some(at_start + (try least_area(way.rests, owed.least().after_jump())))
    })
    .min()
}

fn least_area(shapes: [Shape], least: Least) -> Int? {
  smallest = try shapes.min_by(shape => (not shape.runs(least), shape.area()))
  if smallest.runs(least) { smallest.area() } else { none }
}
