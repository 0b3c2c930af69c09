// Where a story may run in an edition, given the others. What rule 2 asks of a story depends only
// on the more important ones, so an edition can be built from the top rank down.
//
// `laid` is each page's blocks, here and elsewhere.
import ../board { Block }
import ../held { Spot }
import ../merit { merit_of_place }
import ../rect { Rect, cells_show_contact, max_measure, overlap }
import ../rules { is_in_free_space }
import ../shape { Least, Shape }
import ../sheet { highest_is_enough }
import ./book { Book, Way }
import ./course { Course, could_land_alone, could_run_by_itself, has_a_course, lands_no_higher }
import ./gaps { Gap, are_gaps_of, are_gaps_on, gaps_for, rule_out }
import ./run { Leg, Run, Standing, blocks_on, by_page }
import ./sound {
  are_ahead, has_no_room, is_clear, is_led_by_first, is_open_block, is_open_course, leads_rightly,
  may_join, may_join_page, tells_its_story, would_lead,
}

part proofs/seat

// Whether a run may join those of the more important stories.
pub fn allows(book: Book, ahead: [Run], run: Run) -> Bool {
  claim if result and are_ahead(book, ahead, run.story()) { leads_rightly(book, ahead, run) }
  claim if result { may_join(book, ahead, run) }

  laid = by_page(ahead, book.pages.size)
  prove if are_ahead(book, ahead, run.story()) { comes_last(book, laid, run.story()) }
  proof ways_are_enough_to_lead(book, ahead, laid, run)
  way = book.way(run.story(), run.jump_after()) else return false
  if run.rest is some(rest) {
    if rest.block.story != run.story() or rest.page <= run.start.page { return false }
    if not has_room(book, laid, rest, way.rests) { return false }
  }

  book.stories[run.story()].may_start_on(run.start.page)
    and has_room(book, laid, run.start, way.starts)
    and keeps_rule_2(book, laid, run)
}

fn has_room(book: Book, laid: [List<Block>], leg: Leg, shapes: [Shape]) -> Bool {
  claim if result {
    shapes.has(leg.block.shape)
      and 0 <= leg.page < laid.size
      and is_clear(book, leg.page, laid[leg.page], leg.block)
  }

  shapes.has(leg.block.shape) and book.sheet(leg.page, 0).has_room(laid[leg.page], leg.block)
}

// Whether two runs keep rules 1 and 5 between them.
pub fn are_apart(book: Book, a: Run, b: Run) -> Bool {
  is_clear_of(book, a, b.start) and is_clear_of(book, a, b.last())
}

fn is_clear_of(book: Book, run: Run, leg: Leg) -> Bool {
  other = run.block_on(leg.page) else return true
  book.sheet(leg.page, 0).row_clear_of(other, leg.block) == leg.block.row
}

// Returns the story of the first run that breaks rule 2.
pub fn misled_story(book: Book, runs: [Run]) -> Int? {
  laid = by_page(runs, book.pages.size)
  runs.first_where(run => not keeps_rule_2(book, laid, run)).map(run => run.story())
}

fn keeps_rule_2(book: Book, laid: [List<Block>], run: Run) -> Bool {
  claim if result and comes_last(book, laid, run.story()) and tells_its_story(book, run) {
    is_as_high(book, laid, run)
      and (run.start.page == 0 or not can_lead_front(book, laid, run.story()))
  }

  story = run.story()
  if run.start.page > 0 and has_to_lead(book, laid, story) { return false }
  if run.rest is some(rest) {
    way = book.way(story, run.jump_after()) else return false
    row = landing_row(book, laid, story, way, rest.page) else return false
    if not keeps_to(row, laid[rest.page], rest.block) { return false }
  }

  top_row = start_row(book, laid, story, run.start.page) else return false
  keeps_to(top_row, laid[run.start.page], run.start.block)
}

// Returns the run with the best standing that leaves the others where they are, or none if there's
// no room for the `least` that's asked for.
pub fn best_run(
  book: Book,
  others: [Run],
  story: Int,
  least: Least = Least {},
  may_jump: Bool = true,
) -> Run? {
  claim if result is some(run) and are_ahead(book, others, story) {
    leads_rightly(book, others, run)
  }

  claim if result is none and least == (Least {}) and may_jump and are_ahead(book, others, story) {
    has_no_room(book, others, story)
  }

  claim if result is some(run) { run.story() == story and may_join(book, others, run) }

  laid = by_page(others, book.pages.size)
  prove if are_ahead(book, others, story) { comes_last(book, laid, story) }
  pages = if has_to_lead(book, laid, story) { 1 } else { book.pages.size }
  gaps = gaps_for(book, laid, story)
  var best: Run? = none, reach = reach_of(book, story, may_jump)
  spec is_plain = least == (Least {}) and may_jump and comes_last(book, laid, story)
  for page in 0..pages {
    invariant if best is none and is_plain {
      has_reach(book, laid, story, page, reach) and every tried in 0..page {
        if book.stories[story].may_start_on(tried) {
          not can_start(book, laid, story, tried, max_measure)
        }
      }
    }

    if not book.stories[story].may_start_on(page) { continue }
    run = best_run_from(book, laid, gaps, story, page, least, best, edit reach) else continue
    proof ways_are_enough_to_lead(book, others, laid, run)
    if is_uncut(book, run) { return run }
    if is_improvement(run, best) { best = run }
  }

  prove if best is none and least == (Least {}) and may_jump and are_ahead(book, others, story) {
    has_no_room(book, others, story)
  } by {
    prove comes_last(book, laid, story)
    prove every course: Course { not is_open_course(book, others, story, course) } by {
      course_has_way(book, others, laid, story, course)
    }
  }

  best
}

// Returns any run that leaves the others where they are, and has a block on each of these pages.
pub fn run_on_pages(
  book: Book,
  laid: [List<Block>],
  story: Int,
  least: Least,
  needed: [Int],
) -> Run? {
  pages = if has_to_lead(book, laid, story) { 1 } else { book.pages.size }
  gaps = gaps_for(book, laid, story)
  var reach = reach_of(book, story, true)
  for page in 0..pages {
    if not book.stories[story].may_start_on(page) { continue }
    elsewhere = needed.filter(each => each != page)
    if elsewhere.is_empty() {
      return best_run_from(book, laid, gaps, story, page, least, none, edit reach) else continue
    }

    [landing] = elsewhere else continue
    if landing < page { continue }
    top_row = start_row(book, laid, story, page) else continue
    for way in book.ways[story] {
      row = landing_row(book, laid, story, way, landing) else continue
      rest = best_leg(book, landing, row, laid[landing], story, way.rests, Least {
        paragraphs: least.paragraphs,
      }) else continue

      start = best_leg(book, page, top_row, laid[page], story, way.starts, Least {
        ..least,
        paragraphs: 1,
      }) else continue

      return Run { start, rest }
    }
  }

  none
}

// Whether a story could run with the edition to itself.
pub fn fits_alone(book: Book, story: Int) -> Bool {
  claim if 0 <= story < book.stories.size {
    result == has_a_course(book.pages, book.stories[story])
  }

  run = best_run(book, [], story) else return false
  proof run_has_course(book, run)
  true
}

fn is_improvement(run: Run, best: Run?) -> Bool {
  other = best else return true
  run.standing().beats(other.standing())
}

fn is_uncut(book: Book, run: Run) -> Bool {
  story = book.stories[run.story()]
  run.paragraphs() == story.paragraph_count()
    and (run.standing().has_picture or story.pictures.is_empty())
}

// Returns the most paragraphs that each of a story's ways could run, before any page is tried.
fn reach_of(book: Book, story: Int, may_jump: Bool) -> List<Int> {
  claim result.size == book.ways[story].size
  claim if may_jump {
    every most in result { most > 0 }
  }

  count = book.stories[story].paragraph_count()
  book.ways[story].map(way => if may_jump or way.jump_after is none { count } else { 0 })
}

// Returns the best run that starts on a page, though it may miss one that couldn't beat the `rival`
// from an earlier page. A later start has no more pages to land on, so each way's `reach` keeps the
// most that it could run from the last page tried, and saves searching those again.
fn best_run_from(
  book: Book,
  laid: [List<Block>],
  gaps: [List<Gap>],
  story: Int,
  page: Int,
  least: Least,
  rival: Run?,
  edit reach: [Int],
) -> Run? {
  proved require are_gaps_of(book, laid, gaps)
  spec is_plain = least == (Least {})
    and rival is none
    and comes_last(book, laid, story)
    and has_reach(book, laid, story, page, old reach)
  claim if result is some(run)
      and comes_last(book, laid, story)
      and book.stories[story].may_start_on(page) {
    is_as_high(book, laid, run)
  }

  claim if result is none and is_plain {
    not can_start(book, laid, story, page, max_measure)
      and has_reach(book, laid, story, page, reach)
  }

  claim if result is some(run) and book.stories[story].may_start_on(page) {
    run.story() == story
      and run.start.page == page
      and tells_its_story(book, run)
      and may_join_page(book, laid[page], run.start)
      and if run.rest is some(rest) { may_join_page(book, laid[rest.page], rest) }
  }

  top_row = try start_row(book, laid, story, page)
  var best: Run? = none
  for at, way in book.ways[story] {
    // A way is only given up once it's known to have no landing.
    invariant if is_plain { has_reach(book, laid, story, page, reach) }
    invariant if best is none and is_plain {
      limit = if laid[page].size == 0 { top_row + 1 } else { max_measure }
      every tried in book.ways[story][..at] { not can_take(book, laid, tried, page, limit) }
    }

    if reach[at] == 0 { continue }
    at_start = if way.jump_after is none { least } else { Least { ..least, paragraphs: 1 } }
    start = best_leg(book, page, top_row, laid[page], story, way.starts, at_start, gaps[page])
      else continue
    var run = Run { start }
    if way.jump_after is not none {
      at_best = Standing { ..run.standing(), paragraphs: reach[at] }
      if rival is some(other) and not at_best.beats(other.standing()) { continue }
      landing = best_landing(book, laid, gaps, story, way, page, least.paragraphs)
      reach[at] = landing?.block.shape.paragraphs else 0
      rest = landing else continue
      run.rest = rest
    }

    if is_uncut(book, run) { return run }
    if is_improvement(run, best) { best = run }
  }

  best
}

// Returns the continuation that runs the most, on the nearest page after `from` that has room for
// it.
fn best_landing(
  book: Book,
  laid: [List<Block>],
  gaps: [List<Gap>],
  story: Int,
  way: Way,
  from: Int,
  paragraphs: Int,
) -> Leg? {
  proved require are_gaps_of(book, laid, gaps)
  claim if result is some(leg)
      and comes_last(book, laid, story)
      and book.ways[story].has(way)
      and laid[leg.page].size == 0
      and way.jump_after is some(first) {
    lands_no_higher(book.pages[leg.page], book.stories[story], first, leg.block.row)
  }

  claim if paragraphs == 1 and comes_last(book, laid, story) and book.ways[story].has(way) {
    (result is not none) == can_land(book, laid, way, from)
  }

  claim if result is some(leg) {
    from < leg.page < book.pages.size
      and 0 <= leg.page < laid.size
      and leg.block.story == story
      and way.rests.has(leg.block.shape)
      and may_join_page(book, laid[leg.page], leg)
  }

  var best: Leg? = none, least = Least { paragraphs }
  for page in from + 1..book.pages.size {
    invariant if paragraphs == 1 and comes_last(book, laid, story) and book.ways[story].has(way) {
      if best is none {
        least == (Least {}) and every tried in from + 1..page {
          not fits_above(book, laid, tried, way.rests, max_measure)
        }
      } else {
        can_land(book, laid, way, from)
      }
    }

    top_row = landing_row(book, laid, story, way, page) else continue
    leg = best_leg(book, page, top_row, laid[page], story, way.rests, least, gaps[page])
      else continue
    if leg.block.shape.paragraphs == book.stories[story].paragraph_count() { return leg }
    (best, least) = (leg, leg.block.shape.and_more())
  }

  best
}

// Returns a story's best block on a page whose lead starts at `top_row`: one with a picture, then
// the one with the most paragraphs, and then the one with the most merit. The page's `gaps` only
// make it quicker.
pub fn best_leg(
  book: Book,
  page: Int,
  top_row: Int,
  others: [Block],
  story: Int,
  shapes: [Shape],
  least: Least,
  gaps: [Gap] = [],
) -> Leg? {
  proved require are_gaps_on(book, page, others, gaps)
  claim if result is some(leg) and others.size == 0 { leg.block.row == top_row }
  claim if result is none
      and top_row >= 0
      and (others.size == 0 or is_led_by_first(others, story)) {
    every shape in shapes {
      if shape.runs(least) { has_no_place(book, page, others, shape, top_row) }
    }
  }

  claim if result is some(leg) {
    0 <= page < book.pages.size and book.sheet(page, 0).is_open(others, leg.block)
  }

  claim if result is some(leg) {
    leg.page == page
      and leg.block.story == story
      and shapes.has(leg.block.shape)
      and leg.block.row >= top_row
      and is_clear(book, page, others, leg.block)
  }

  worth_trying = shapes.filter(shape => not rule_out(gaps, shape) and shape.runs(least))
  prove every shape in shapes {
    if rule_out(gaps, shape) { has_no_place(book, page, others, shape, top_row) }
  }

  if worth_trying.is_empty() { return none }
  is_lead = lead_row(others, story) is none
  if is_lead and others.any(other => other.row < top_row) { return none }

  // In this order, a block gets past a whole stack of others in one sweep.
  var from_the_top = copy others
  from_the_top.sort_by_int(other => other.row)
  var best: Block? = none
  prove every block: Block {
    book.sheet(page, 0).is_open(from_the_top, block) == book.sheet(page, 0).is_open(others, block)
  }

  for at, shape in reverse worth_trying {
    invariant if best is none
        and top_row >= 0
        and (others.size == 0 or is_led_by_first(others, story)) {
      every tried in worth_trying[at..] { has_no_place(book, page, others, tried, top_row) }
    }

    if best is some(block) and fullness(shape) < fullness(block.shape) { continue }
    block = best_place(book, page, top_row, from_the_top, story, shape) else continue
    if best is some(other)
        and fullness(shape) == fullness(other.shape)
        and merit_on(book, page, others, block) < merit_on(book, page, others, other) {
      continue
    }

    best = block
  }

  Leg { page, block: try best }
}

fn fullness(shape: Shape) -> (Bool, Int) { (shape.picture is not none, shape.paragraphs) }

fn best_place(
  book: Book,
  page: Int,
  top_row: Int,
  others: [Block],
  story: Int,
  shape: Shape,
) -> Block? {
  claim if result is some(block) and others.size == 0 { block.row == top_row }
  claim if result is none
      and top_row >= 0
      and (others.size == 0 or any other in others { other.story < story }) {
    has_no_place(book, page, others, shape, top_row)
  }

  claim if result is some(block) { book.sheet(page, 0).is_open(others, block) }
  claim if result is some(block) {
    block.story == story
      and block.shape == shape
      and block.row >= top_row
      and is_clear(book, page, others, block)
  }

  sheet = book.sheet(page, top_row)
  var best: Block? = none, best_merit = -F64.infinity(), column = 0
  while column <= sheet.page.columns - shape.columns {
    invariant if best is none
        and top_row >= 0
        and (others.size == 0 or any other in others { other.story < story }) {
      every tried: Block {
        if tried.shape == shape
            and tried.column < column
            and (others.size > 0 or tried.row == top_row) {
          not sheet.is_open(others, tried)
        }
      }
    }

    block = sheet.highest_block(others, story, shape, column)
    next = sheet.next_column(others, column)

    // No block that's skipped has room unless this one has.
    prove every skipped: Block {
      if top_row >= 0
          and skipped.shape == shape
          and column <= skipped.column < next
          and sheet.is_open(others, skipped) {
        sheet.is_open(others, block) and block.row <= skipped.row
      }
    } by {
      if top_row >= 0 {
        highest_is_enough(sheet, others, block, next, Block { ..skipped, story })
      }
    }

    if sheet.page.holds(block.rect()) and keeps_to(top_row, others, block) {
      score = merit_on(book, page, others, block)
      if best is none or score > best_merit { (best, best_merit) = (block, score) }
    }

    column = next
  }

  best
}

// A story is as important as its rank among those on its page makes it.
pub fn merit_on(book: Book, page: Int, others: [Block], block: Block) -> F64 {
  rank = others.count(other => other.story < block.story)
  merit_of_place(book.pages[page], Block { ..block, story: rank })
}

// Whether a block starts at the top row if it leads its page, and otherwise no higher.
fn keeps_to(top_row: Int, others: [Block], block: Block) -> Bool {
  block.row == top_row or (block.row > top_row and others.any(other => other.story < block.story))
}

// Returns the row where a page's lead starts, if that's a more important story than this one.
fn lead_row(blocks: [Block], story: Int) -> Int? {
  claim if blocks.size == 0 { result is none }
  claim if is_led_by_first(blocks, story) { result == blocks[0].row }

  lead = try blocks.min_by(block => block.story)
  if lead.story < story { lead.row } else { none }
}

// Returns the top row of a page that a story starts on, or none if it would lead there and can't.
pub fn start_row(book: Book, laid: [List<Block>], story: Int, page: Int) -> Int? {
  claim if is_led_by_first(laid[page], story) { result == laid[page][0].row }
  claim if comes_last(book, laid, story) and laid[page].size == 0 {
    not can_start(book, laid, story, page, result else max_measure)
      and if result is some(row) { row >= 0 and can_start(book, laid, story, page, row + 1) }
  }

  if lead_row(laid[page], story) is some(row) { return row }
  var highest: Int? = none
  for at, way in book.ways[story] {
    invariant if comes_last(book, laid, story) and laid[page].size == 0 {
      (every tried in book.ways[story][..at] {
        not can_take(book, laid, tried, page, highest else max_measure)
      })
        and if highest is some(row) {
          0 <= row < max_measure and can_start(book, laid, story, page, row + 1)
        }
    }

    row = highest_row(book, page, way.starts) else continue
    if highest is some(other) and other <= row { continue }
    if way.jump_after is none or could_land(book, laid, story, way, page) { highest = row }
  }

  highest
}

// The same for a page that it's continued on.
pub fn landing_row(book: Book, laid: [List<Block>], story: Int, way: Way, page: Int) -> Int? {
  claim if result is some(row)
      and comes_last(book, laid, story)
      and book.ways[story].has(way)
      and laid[page].size == 0
      and way.jump_after is some(first) {
    lands_no_higher(book.pages[page], book.stories[story], first, row)
  }

  if lead_row(laid[page], story) is some(row) { return row }
  highest = highest_row(book, page, way.rests)
  prove every spot: Spot {
    if comes_last(book, laid, story)
        and book.ways[story].has(way)
        and way.jump_after is some(first)
        and could_land_alone(book.pages[page], book.stories[story], first, spot) {
      spot.block.row >= (highest else 0)
    }
  } by {
    landing_has_shape(book, story, way, page, spot)
  }

  highest
}

// Returns the highest row where the notices leave room for any of the shapes.
fn highest_row(book: Book, page: Int, shapes: [Shape]) -> Int? {
  claim every shape in shapes {
    not has_place(book, page, [], shape, 0, result else max_measure)
  }

  claim if result is some(row) {
    0 <= row < max_measure and any shape in shapes { has_place(book, page, [], shape, 0, row + 1) }
  }

  var highest = book.pages[page].rows
  for shape in shapes {
    room = book.pages[page].highest_room(shape.columns, shape.rows) else continue
    proof shape_has_place(book, page, [], 0, shape, room)
    highest = min(highest, room.row)
  }

  if highest < book.pages[page].rows { highest } else { none }
}

// Whether the rest of a story has room after a page, among the more important stories.
fn could_land(book: Book, laid: [List<Block>], story: Int, way: Way, from: Int) -> Bool {
  claim if comes_last(book, laid, story) and book.ways[story].has(way) {
    result == can_land(book, laid, way, from)
  }

  ahead = laid.map(blocks => blocks.filter(block => block.story < story))
  best_landing(book, ahead, gaps_for(book, ahead, story), story, way, from, 1) is not none
}

// Whether a story can start on the front page, and no more important one does.
fn has_to_lead(book: Book, laid: [List<Block>], story: Int) -> Bool {
  claim if comes_last(book, laid, story) { result == can_lead_front(book, laid, story) }

  book.stories[story].may_start_on(0)
    and lead_row(laid[0], story) is none
    and start_row(book, laid, story, 0) is not none
}
