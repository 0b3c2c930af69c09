// Searches an edition for one story's run, while the others stay where they are.
import ../board { Block }
import ../rect { max_measure }
import ../shape { Least }
import ./book { Book, Jumps }
import ./course { Course, has_a_course, lands_no_higher }
import ./lead { has_to_lead, landing_row, start_row }
import ./proofs/ways {
  can_land, can_start, can_take, comes_last, course_has_way, fits_above, has_reach, is_as_high,
  run_has_course, ways_are_enough_to_lead,
}
import ./run { Leg, Run, Standing, by_page }
import ./sound {
  are_ahead, has_no_room, is_open_course, leads_rightly, may_join, may_join_page, tells_its_story,
}
import ./survey { Survey }

// Returns the run with the best standing that leaves the others where they are, or none if there's
// no room for the `least` that's asked for.
pub fn best_run(
  book: Book,
  others: [Run],
  story: Int,
  least: Least = Least {},
  jumps: Jumps = :for_any,
) -> Run? {
  claim if result is some(run) and are_ahead(book, others, story) {
    leads_rightly(book, others, run)
  }

  claim if result is none
      and least == (Least {})
      and jumps is :for_any
      and are_ahead(book, others, story) {
    has_no_room(book, others, story)
  }

  claim if result is some(run) { run.story() == story and may_join(book, others, run) }

  laid = by_page(others, book.pages.size)
  prove if are_ahead(book, others, story) { comes_last(book, laid, story) }
  pages = if has_to_lead(book, laid, story) { 1 } else { book.pages.size }
  survey = Survey(book, laid, story)
  var best: Run? = none, reach = reach_of(book, story, jumps)
  spec is_plain = least == (Least {}) and jumps is :for_any and comes_last(book, laid, story)
  for page in 0..pages {
    invariant if best is none and is_plain {
      has_reach(book, laid, story, page, reach) and every tried in 0..page {
        if book.stories[story].may_start_on(tried) {
          not can_start(book, laid, story, tried, max_measure)
        }
      }
    }

    if not book.stories[story].may_start_on(page) { continue }
    run = best_run_from(survey, page, least, best, edit reach) else continue
    proof ways_are_enough_to_lead(book, others, laid, run)
    if is_uncut(book, run) { return run }
    if is_improvement(run, best) { best = run }
  }

  prove if best is none
      and least == (Least {})
      and jumps is :for_any
      and are_ahead(book, others, story) {
    has_no_room(book, others, story)
  } by {
    prove comes_last(book, laid, story)
    prove every course: Course { not is_open_course(book, others, story, course) } by {
      course_has_way(book, others, laid, story, course)
    }
  }

  best
}

// Returns any run that leaves the others where they are, and has a block on each of these pages.
pub fn run_on_pages(
  book: Book,
  laid: [List<Block>],
  story: Int,
  least: Least,
  needed: [Int],
) -> Run? {
  pages = if has_to_lead(book, laid, story) { 1 } else { book.pages.size }
  survey = Survey(book, laid, story)
  var reach = reach_of(book, story, :for_any)
  for page in 0..pages {
    if not book.stories[story].may_start_on(page) { continue }
    elsewhere = needed.filter(each => each != page)
    if elsewhere.is_empty() {
      return best_run_from(survey, page, least, none, edit reach) else continue
    }

    [landing] = elsewhere else continue
    if landing < page { continue }
    top_row = start_row(book, laid, story, page) else continue
    for way in book.ways[story] {
      row = landing_row(book, laid, story, way, landing) else continue
      rest = survey.best_leg_on(landing, row, way.rests, Least { paragraphs: least.paragraphs })
        else continue

      start = survey.best_leg_on(page, top_row, way.starts, Least { ..least, paragraphs: 1 })
        else continue

      return Run { start, rest }
    }
  }

  none
}

// Whether a story could run with the edition to itself.
pub fn fits_alone(book: Book, story: Int) -> Bool {
  claim if 0 <= story < book.stories.size {
    result == has_a_course(book.pages, book.stories[story])
  }

  run = best_run(book, [], story) else return false
  proof run_has_course(book, run)
  true
}

fn is_improvement(run: Run, best: Run?) -> Bool {
  other = best else return true
  run.standing().beats(other.standing())
}

fn is_uncut(book: Book, run: Run) -> Bool {
  story = book.stories[run.story()]
  run.paragraphs() == story.paragraph_count()
    and (run.standing().has_picture or story.pictures.is_empty())
}

// Returns the most paragraphs that each open way could run, before any page is tried.
fn reach_of(book: Book, story: Int, jumps: Jumps) -> List<Int> {
  claim if jumps is :for_any { result.size == book.ways[story].size }
  claim every most in result { most > 0 }

  List.filled(book.open_ways(story, jumps).size, book.stories[story].paragraph_count())
}

// Returns the best run that starts on a page, though it may miss one that couldn't beat the `rival`
// from an earlier page. A later start has no more pages to land on, so each way's `reach` keeps the
// most that it could run from the last page tried, and saves searching those again.
fn best_run_from(survey: Survey, page: Int, least: Least, rival: Run?, edit reach: [Int]) -> Run? {
  spec book = survey.book
  spec laid = survey.laid
  spec story = survey.story
  spec is_plain = least == (Least {})
    and rival is none
    and comes_last(book, laid, story)
    and has_reach(book, laid, story, page, old reach)
  claim if result is some(run)
      and comes_last(book, laid, story)
      and book.stories[story].may_start_on(page) {
    is_as_high(book, laid, run)
  }

  claim if result is none and is_plain {
    not can_start(book, laid, story, page, max_measure)
      and has_reach(book, laid, story, page, reach)
  }

  claim if result is some(run) and book.stories[story].may_start_on(page) {
    run.story() == story
      and run.start.page == page
      and tells_its_story(book, run)
      and may_join_page(book, laid[page], run.start)
      and if run.rest is some(rest) { may_join_page(book, laid[rest.page], rest) }
  }

  top_row = try start_row(survey.book, survey.laid, survey.story, page)
  var best: Run? = none
  for at, way in survey.book.ways[survey.story][..reach.size] {
    // A way is only given up once it's known to have no landing.
    invariant if is_plain { has_reach(book, laid, story, page, reach) }
    invariant if best is none and is_plain {
      limit = if laid[page].size == 0 { top_row + 1 } else { max_measure }
      every tried in book.ways[story][..at] { not can_take(book, laid, tried, page, limit) }
    }

    if reach[at] == 0 { continue }
    at_start = if way.jump_after is none { least } else { Least { ..least, paragraphs: 1 } }
    start = survey.best_leg_on(page, top_row, way.starts, at_start) else continue
    var run = Run { start }
    if way.jump_after is not none {
      at_best = Standing { ..run.standing(), paragraphs: reach[at] }
      if rival is some(other) and not at_best.beats(other.standing()) { continue }
      landing = survey.best_landing(way, page, least.paragraphs)
      reach[at] = landing?.block.shape.paragraphs else 0
      rest = landing else continue
      run.rest = rest
    }

    if is_uncut(survey.book, run) { return run }
    if is_improvement(run, best) { best = run }
  }

  best
}
