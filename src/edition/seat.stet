// Searches an edition for one story's run, while the others stay where they are.
//
// A step that's marked as a shortcut only saves time. Without it, the answers would be the same.
import ../board { Block }
import ../claims/edition/courses { has_a_course }
import ../rect { max_measure }
import ../shape { Least }
import ./book { Book, Jumps, Way }
import ./lead { has_to_lead, landing_row, start_row }
import ./proofs/sound {
  are_ahead, has_no_room, is_led_by_first, leads_rightly, may_join, may_join_page, tells_its_story,
}
import ./proofs/ways {
  can_land, can_start, can_take, comes_last, is_as_high, limit_on, no_start_means_no_room,
  run_has_course, ways_are_enough_to_lead,
}
import ./run { Run, Standing, by_page }
import ./survey { Survey }

part proofs/seat

// Returns the run with the best standing that leaves the others where they are, or none if there's
// no room for the `least` that's asked for.
pub fn best_run(
  book: Book,
  others: [Run],
  story: Int,
  least: Least = Least {},
  jumps: Jumps = :for_any,
) -> Run? {
  spec takes_any_run = least == (Least {}) and jumps is :for_any and are_ahead(book, others, story)
  claim if result is some(run) { run.story() == story and may_join(book, others, run) }
  claim if result is some(run) and are_ahead(book, others, story) {
    leads_rightly(book, others, run)
  }

  claim if result is none and takes_any_run { has_no_room(book, others, story) }

  laid = by_page(others, book.pages.size)
  prove if are_ahead(book, others, story) { comes_last(book, laid, story) }
  var seeker = Seeker(book, laid, story, least, jumps), best: Run? = none
  for page in 0..book.pages.size {
    invariant if best is none and takes_any_run {
      seeker.has_reach(page) and every tried in 0..page {
        if seeker.may_start_on(tried) { not can_start(book, laid, story, tried, max_measure) }
      }
    }

    if not seeker.may_start_on(page) { continue }
    run = seeker.best_run_from(page, rival: best) else continue
    proof ways_are_enough_to_lead(book, others, laid, run)

    // Shortcut: a later start can't beat this one.
    if is_uncut(book, run) { return run }
    if is_improvement(run, best) { best = run }
  }

  prove if best is none and takes_any_run { has_no_room(book, others, story) } by {
    no_start_means_no_room(book, others, laid, story)
  }

  best
}

// Returns any run that leaves the others where they are, and has a block on each of these pages.
pub fn run_on_pages(
  book: Book,
  laid: [List<Block>],
  story: Int,
  least: Least,
  needed: [Int],
) -> Run? {
  var seeker = Seeker(book, laid, story, least, :for_any)
  for page in 0..book.pages.size {
    if not seeker.may_start_on(page) { continue }
    run = match needed.filter(each => each != page) {
      [] => seeker.best_run_from(page, rival: none)
      [landing] if landing > page => seeker.first_run_between(page, landing)
      else => none
    }

    if run is not none { return run }
  }

  none
}

// Whether a story could run with the edition to itself.
pub fn fits_alone(book: Book, story: Int) -> Bool {
  claim if 0 <= story < book.stories.size {
    result == has_a_course(book.pages, book.stories[story])
  }

  run = best_run(book, [], story) else return false
  proof run_has_course(book, run)
  true
}

// One search for a run. It has to try the pages in order, since `reach` is good only for later
// ones.
type Seeker {
  survey: Survey,
  least: Least,
  ways: [Way],
  has_to_lead: Bool,
  // For each of the ways. It only saves time.
  reach: List<Reach>,
}

// The most paragraphs that a way's jump could lead to. A later start has no more pages to land on,
// so what was found from one page is a limit for the next.
type Reach = up_to(Int) | cannot_land

fn Seeker.new(book: Book, laid: [List<Block>], story: Int, least: Least, jumps: Jumps) -> Seeker {
  ways = book.open_ways(story, jumps)
  Seeker {
    survey: Survey(book, laid, story),
    least,
    ways,
    has_to_lead: has_to_lead(book, laid, story),
    reach: List.filled(ways.size, Reach.up_to(book.stories[story].paragraph_count())),
  }
}

// Rules 2 and 11.
fn Seeker.may_start_on(self, page: Int) -> Bool {
  (page == 0 or not @has_to_lead) and @survey.book.stories[@survey.story].may_start_on(page)
}

// Returns the best run that starts on a page, though it may miss one that couldn't beat the `rival`
// from an earlier page.
fn Seeker.best_run_from(edit self, page: Int, rival: Run?) -> Run? {
  proved require @has_own_ways()
  spec survey = old @survey
  spec is_thorough = (old self).takes_any_run() and rival is none and (old self).has_reach(page)
  claim if result is some(run) { is_run_from(survey, page, run) }
  claim if result is none and is_thorough {
    not can_start(survey.book, survey.laid, survey.story, page, max_measure) and @has_reach(page)
  }

  top_row = try start_row(@survey.book, @survey.laid, @survey.story, page)
  var best: Run? = none
  for at in 0..@ways.size {
    invariant if is_thorough { @has_reach(page) }
    invariant if best is none and is_thorough {
      every tried in @ways[..at] { has_no_run_by(survey, tried, page, top_row) }
    }

    run = @best_run_by_way(at, page, top_row, rival) else continue

    // Shortcut: the ways that are left all jump sooner.
    if is_uncut(@survey.book, run) { return run }
    if is_improvement(run, best) { best = run }
  }

  best
}

// The same for just one of the ways, on a page whose lead starts at `top_row`.
fn Seeker.best_run_by_way(edit self, at: Int, page: Int, top_row: Int, rival: Run?) -> Run? {
  proved require @has_own_ways() and 0 <= at < @ways.size and is_top_row(@survey, page, top_row)
  spec survey = old @survey
  spec is_thorough = (old self).takes_any_run() and rival is none and (old self).has_reach(page)
  claim if result is some(run) { is_run_from(survey, page, run) }
  claim if is_thorough { @has_reach(page) }
  claim if result is none and is_thorough { has_no_run_by(survey, @ways[at], page, top_row) }

  // Shortcut: its jump had nowhere to land from an earlier page.
  :up_to(most) = @reach[at] else return none
  way = @ways[at]
  start = try @survey.best_leg_on(page, top_row, way.starts, way.least_at_start(@least))
  if way.jump_after is none { return Run { start } }

  // Shortcut: even the best landing that it could have wouldn't beat the rival.
  at_best = Standing { ..Run { start }.standing(), paragraphs: most }
  if rival is some(other) and not at_best.beats(other.standing()) { return none }

  landing = @survey.best_landing(way, page, @least.paragraphs)
  @reach[at] = if landing is some(leg) { :up_to(leg.block.shape.paragraphs) } else { :cannot_land }
  Run { start, rest: try landing }
}

// Returns the run with the latest jump that starts on one given page and lands on another.
fn Seeker.first_run_between(self, page: Int, landing: Int) -> Run? {
  Survey { book, laid, story, .. } = @survey
  top_row = try start_row(book, laid, story, page)
  for way in @ways {
    row = landing_row(book, laid, story, way, landing) else continue
    rest = @survey.best_leg_on(landing, row, way.rests, @least.after_jump()) else continue
    start = @survey.best_leg_on(page, top_row, way.starts, way.least_at_start(@least)) else continue
    return Run { start, rest }
  }

  none
}

fn is_improvement(run: Run, best: Run?) -> Bool {
  other = best else return true
  run.standing().beats(other.standing())
}

fn is_uncut(book: Book, run: Run) -> Bool {
  story = book.stories[run.story()]
  run.paragraphs() == story.paragraph_count()
    and (run.standing().has_picture or story.pictures.is_empty())
}
