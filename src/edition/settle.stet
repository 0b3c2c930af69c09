// Finishes the edition that a search proposes, by taking each improvement that needs no search.
// This is what keeps the rules when the budget runs out.
//
// It has the same stages as ../settle.stet, but can't share them. On a single page the lead and its
// row are known from the start. Here, moving one story can change who has to lead another page, or
// from what row, so each change is judged by rule 2 afterward.
import ../board { Block }
import ../make_way { Push, make_way }
import ../shape { Least, Shape }
import ./book { Book }
import ./judge { allows, misled_story }
import ./leg { merit_on }
import ./proofs/sound {
  are_ahead, are_sound_blocks, is_full, is_sound, leads_rightly, lesser_is_no_obstacle, may_join,
  page_stays_sound,
}
import ./run { Leg, Run, blocks_on, by_page, move_blocks }
import ./seat { best_run, run_on_pages }

// Returns the runs in order of rank. The loop ends because each round runs more paragraphs of some
// story and as many of all those ahead of it, or else raises some standings or merits and lowers
// none.
pub fn settle(book: Book, proposal: [Run]) -> List<Run> {
  claim is_sound(book, result) and is_full(book, result, book.stories.size)
  claim every run in result { leads_rightly(book, result, run) }

  var runs = copy proposal
  loop {
    seated = seat_by_rank(book, runs)
    runs = improve_each(book, copy seated)

    // This comes last, since another story has the first call on any room.
    if runs == seated { runs = restore_cuts(book, runs) }
    if runs == seated { return seated }
  }
}

// Builds the edition again from the most important story down. A story keeps its proposed run if
// that's allowed, and otherwise takes holes, or failing that, room that a less important story
// wanted.
pub fn seat_by_rank(book: Book, proposal: [Run]) -> List<Run> {
  claim is_sound(book, result) and is_full(book, result, book.stories.size)
  claim every run in result { leads_rightly(book, result, run) }

  var seated = List<Run>()
  for story in 0..book.stories.size {
    invariant is_sound(book, seated) and every run in seated { run.story() < story }

    // Seating a story can't break rule 2 or rule 6 for a more important one.
    invariant is_full(book, seated, story)
      and every run in seated { leads_rightly(book, seated, run) }

    if proposal.first_where(each => each.story() == story) is some(run)
        and allows(book, seated, run) {
      seat(book, edit seated, run)
    } else if best_run(book, seated, story) is some(run) {
      others = copy seated + proposal.filter(each => each.story() > story)
      in_holes = best_run(book, others, story) else run
      seat(book, edit seated, if allows(book, seated, in_holes) { in_holes } else { run })
    }
  }

  seated
}

fn seat(book: Book, edit seated: List<Run>, run: Run) {
  proved require are_ahead(book, seated, run.story()) and may_join(book, seated, run)
  proved require is_full(book, seated, run.story())
  proved require leads_rightly(book, seated, run)
    and every each in seated { leads_rightly(book, seated, each) }
  claim every each in seated { leads_rightly(book, seated, each) }
  claim seated == old seated + [run]
  claim is_sound(book, seated) and is_full(book, seated, run.story() + 1)

  prove every page in 0..book.pages.size {
    are_sound_blocks(book, page, blocks_on(seated + [run], page))
  } by {
    page_stays_sound(book, seated, run, page)
  }

  proof lesser_is_no_obstacle(book, seated, run)
  seated.push(run)
}

// Gives each story its best run while the others stay put, unless one of those would then break
// rule 2. It never cuts more or drops a picture.
fn improve_each(book: Book, take runs: List<Run>) -> List<Run> {
  for at in 0..runs.size {
    run = runs.remove(at)
    rival = best_run(book, runs, run.story(), run.standing().least()) else run
    is_wanted = is_better(book, runs, rival, run)
    runs.insert(at, rival)
    if not is_wanted or misled_story(book, runs) is not none { runs[at] = run }
  }

  runs
}

fn is_better(book: Book, others: [Run], rival: Run, run: Run) -> Bool {
  if rival.standing() != run.standing() { return rival.standing().beats(run.standing()) }
  laid = by_page(others, book.pages.size)
  merit_of(book, laid, rival) > merit_of(book, laid, run)
}

fn merit_of(book: Book, laid: [List<Block>], run: Run) -> F64 {
  run.legs().sum(leg => merit_on(book, leg.page, laid[leg.page], leg.block))
}

// Gives each story in turn back what was trimmed, as far as rule 8 asks.
fn restore_cuts(book: Book, take runs: List<Run>) -> List<Run> {
  for story in runs.map(run => run.story()) {
    loop {
      run = runs.first_where(each => each.story() == story) else break
      if run.paragraphs() == book.stories[story].paragraph_count() { break }
      runs = lengthen(book, runs, run) else move_to_run_more(book, runs, run) else break
    }
  }

  runs
}

// Returns the edition with one story in the best holes where it runs more, on any page.
fn move_to_run_more(book: Book, runs: [Run], run: Run) -> List<Run>? {
  others = runs.filter(other => other.story() != run.story())
  more = Least { ..run.standing().least(), paragraphs: run.paragraphs() + 1 }
  moved = try best_run(book, others, run.story(), more)
  after = mended(book, others + [moved])
  if not loses_a_story(runs, after) { return after }

  // Rule 8 doesn't ask a story to leave a page whose other blocks would then break rule 2.
  laid = by_page(others, book.pages.size)
  needed = run.legs().map(leg => leg.page).filter(page => lacks_a_lead(book, page, laid[page]))
  if needed.is_empty() { return after }
  mended(book, others + [try run_on_pages(book, laid, run.story(), more, needed)])
}

// Whether these blocks would break rule 2 on their own, whatever is on the other pages.
fn lacks_a_lead(book: Book, page: Int, blocks: [Block]) -> Bool {
  first = blocks.min_by(block => block.story) else return false
  blocks.any(block => block.row < first.row)
    or book.pages[page].highest_room(first.shape.columns, first.shape.rows)?.row != first.row
}

// Returns the runs in order of rank, and seats them again if one now breaks rule 2.
fn mended(book: Book, runs: [Run]) -> List<Run> {
  if misled_story(book, runs) is none {
    runs.sorted_by(run => run.story())
  } else {
    seat_by_rank(book, runs)
  }
}

// Whether the most important story that only one edition runs is in the first of them.
pub fn loses_a_story(before: [Run], after: [Run]) -> Bool {
  after.map(run => -run.story()) < before.map(run => -run.story())
}

// Whether the second edition runs more of the most important story where they differ.
fn runs_more(before: [Run], after: [Run]) -> Bool {
  after.map(run => (-run.story(), run.paragraphs()))
    > before.map(run => (-run.story(), run.paragraphs()))
}

// Returns the edition with one story running more from the same corners, at the same spans. Its
// jump may come at another paragraph, or not be needed.
//
// A single page needs only one kind of push. Here either may break rule 2 where the other doesn't,
// by opening a place for another story's jump to land, so both are tried.
fn lengthen(book: Book, runs: [Run], run: Run) -> List<Run>? {
  for grown in longer_runs(book, run) {
    for push in Push.all {
      var others = runs.filter(other => other.story() != run.story())
      if not make_way_for(book, edit others, run.start, grown.start, push) { continue }
      if grown.rest is some(rest) and not make_way_for(book, edit others, run.last(), rest, push) {
        continue
      }

      after = mended(book, others + [grown])
      if runs_more(runs, after) and not loses_a_story(runs, after) { return after }
    }
  }

  none
}

// Returns each such run, whether or not there's room for it. A longer one may fit where a shorter
// one doesn't, by pushing a block right past a notice.
fn longer_runs(book: Book, run: Run) -> List<Run> {
  var longer = List<Run>()
  for way in book.ways[run.story()] {
    for start in reshaped(run.start, way.starts) {
      if way.jump_after is none { longer.push(Run { start }) }
      if run.rest is some(leg) {
        longer += reshaped(leg, way.rests).map(rest => Run { start, rest })
      }
    }
  }

  longer.filter(each => each.paragraphs() > run.paragraphs())
}

// Returns the leg in each of the shapes that have its span and picture.
fn reshaped(leg: Leg, shapes: [Shape]) -> List<Leg> {
  shapes
    .filter(
      shape => shape.span == leg.block.shape.span and shape.picture == leg.block.shape.picture
    )
    .map(shape => Leg { ..leg, block: Block { ..leg.block, shape } })
}

// Moves the blocks below a leg down so that it can grow. Returns whether they all still have room.
fn make_way_for(book: Book, edit others: [Run], leg: Leg, grown: Leg, push: Push) -> Bool {
  // A single page has one top row, but here it depends on the other pages. Any block that stays
  // below the top of this one is low enough.
  sheet = book.sheet(leg.page, leg.block.row)
  blocks = others.filter_map(other => other.block_on(leg.page))
  laid = make_way(sheet, blocks, leg.block, grown.block.shape, push) else return false
  move_blocks(edit others, leg.page, laid)
  true
}
