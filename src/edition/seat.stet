// Where a story may run in an edition, given the others. What rule 2 asks of a story depends only
// on the more important ones, so an edition can be built from the top rank down.
//
// `laid` is each page's blocks, here and elsewhere.
import ../board { Block }
import ../merit { merit_of_place }
import ../shape { Least, Shape }
import ./book { Book, Way }
import ./run { Leg, Run, by_page }
import ./sound { is_clear, is_led_by_first, may_join, may_join_page, tells_its_story }

// Whether a run may join those of the more important stories.
pub fn allows(book: Book, ahead: [Run], run: Run) -> Bool {
  claim if result { may_join(book, ahead, run) }

  laid = by_page(ahead, book.pages.size)
  way = book.way(run.story(), run.jump_after()) else return false
  if run.rest is some(rest) {
    if rest.block.story != run.story() or rest.page <= run.start.page { return false }
    if not has_room(book, laid, rest, way.rests) { return false }
  }

  book.stories[run.story()].may_start_on(run.start.page)
    and has_room(book, laid, run.start, way.starts)
    and keeps_rule_2(book, laid, run)
}

fn has_room(book: Book, laid: [List<Block>], leg: Leg, shapes: [Shape]) -> Bool {
  claim if result {
    shapes.has(leg.block.shape)
      and 0 <= leg.page < laid.size
      and is_clear(book, leg.page, laid[leg.page], leg.block)
  }

  shapes.has(leg.block.shape) and book.sheet(leg.page, 0).has_room(laid[leg.page], leg.block)
}

// Whether two runs keep rules 1 and 5 between them.
pub fn are_apart(book: Book, a: Run, b: Run) -> Bool {
  is_clear_of(book, a, b.start) and is_clear_of(book, a, b.last())
}

fn is_clear_of(book: Book, run: Run, leg: Leg) -> Bool {
  other = run.block_on(leg.page) else return true
  book.sheet(leg.page, 0).row_clear_of(other, leg.block) == leg.block.row
}

// Returns the story of the first run that breaks rule 2.
pub fn misled_story(book: Book, runs: [Run]) -> Int? {
  laid = by_page(runs, book.pages.size)
  runs.first_where(run => not keeps_rule_2(book, laid, run)).map(run => run.story())
}

fn keeps_rule_2(book: Book, laid: [List<Block>], run: Run) -> Bool {
  story = run.story()
  if run.start.page > 0 and has_to_lead(book, laid, story) { return false }
  if run.rest is some(rest) {
    way = book.way(story, run.jump_after()) else return false
    row = landing_row(book, laid, story, way, rest.page) else return false
    if not keeps_to(row, laid[rest.page], rest.block) { return false }
  }

  top_row = start_row(book, laid, story, run.start.page) else return false
  keeps_to(top_row, laid[run.start.page], run.start.block)
}

// Returns the run with the best standing that leaves the others where they are, or none if there's
// no room for the `least` that's asked for.
pub fn best_run(book: Book, others: [Run], story: Int, least: Least = Least {}) -> Run? {
  claim if result is some(run) { run.story() == story and may_join(book, others, run) }

  laid = by_page(others, book.pages.size)
  pages = if has_to_lead(book, laid, story) { 1 } else { book.pages.size }
  var best: Run? = none
  for page in 0..pages {
    if not book.stories[story].may_start_on(page) { continue }
    run = best_run_from(book, laid, story, page, least) else continue
    if is_uncut(book, run) { return run }
    if is_improvement(run, best) { best = run }
  }

  best
}

fn is_improvement(run: Run, best: Run?) -> Bool {
  other = best else return true
  run.standing().beats(other.standing())
}

fn is_uncut(book: Book, run: Run) -> Bool {
  story = book.stories[run.story()]
  run.paragraphs() == story.paragraph_count()
    and (run.standing().has_picture or story.pictures.is_empty())
}

fn best_run_from(book: Book, laid: [List<Block>], story: Int, page: Int, least: Least) -> Run? {
  claim if result is some(run) and book.stories[story].may_start_on(page) {
    run.story() == story
      and run.start.page == page
      and tells_its_story(book, run)
      and may_join_page(book, laid[page], run.start)
      and if run.rest is some(rest) { may_join_page(book, laid[rest.page], rest) }
  }

  top_row = try start_row(book, laid, story, page)
  var best: Run? = none
  for way in book.ways[story] {
    at_start = if way.jump_after is none { least } else { Least { ..least, paragraphs: 1 } }
    start = best_leg(book, page, top_row, laid[page], story, way.starts, at_start) else continue
    var run = Run { start }
    if way.jump_after is not none {
      rest = best_landing(book, laid, story, way, page, least.paragraphs) else continue
      run.rest = rest
    }

    if is_uncut(book, run) { return run }
    if is_improvement(run, best) { best = run }
  }

  best
}

// Returns the continuation that runs the most, on the nearest page after `from` that has room for
// it.
fn best_landing(
  book: Book,
  laid: [List<Block>],
  story: Int,
  way: Way,
  from: Int,
  paragraphs: Int,
) -> Leg? {
  claim if result is some(leg) {
    from < leg.page
      and leg.block.story == story
      and way.rests.has(leg.block.shape)
      and may_join_page(book, laid[leg.page], leg)
  }

  var best: Leg? = none, least = Least { paragraphs }
  for page in from + 1..book.pages.size {
    top_row = landing_row(book, laid, story, way, page) else continue
    leg = best_leg(book, page, top_row, laid[page], story, way.rests, least) else continue
    if leg.block.shape.paragraphs == book.stories[story].paragraph_count() { return leg }
    (best, least) = (leg, leg.block.shape.and_more())
  }

  best
}

// Returns a story's best block on a page whose lead starts at `top_row`: one with a picture, then
// the one with the most paragraphs, and then the one with the most merit.
pub fn best_leg(
  book: Book,
  page: Int,
  top_row: Int,
  others: [Block],
  story: Int,
  shapes: [Shape],
  least: Least,
) -> Leg? {
  claim if result is some(leg) {
    leg.page == page
      and leg.block.story == story
      and shapes.has(leg.block.shape)
      and leg.block.row >= top_row
      and is_clear(book, page, others, leg.block)
  }

  is_lead = lead_row(others, story) is none
  if is_lead and others.any(other => other.row < top_row) { return none }

  var best: Block? = none
  for shape in reverse shapes {
    if not shape.runs(least) { continue }
    if best is some(block) and fullness(shape) < fullness(block.shape) { continue }
    block = best_place(book, page, top_row, others, story, shape) else continue
    if best is some(other)
        and fullness(shape) == fullness(other.shape)
        and merit_on(book, page, others, block) < merit_on(book, page, others, other) {
      continue
    }

    best = block
  }

  Leg { page, block: try best }
}

fn fullness(shape: Shape) -> (Bool, Int) { (shape.picture is not none, shape.paragraphs) }

fn best_place(
  book: Book,
  page: Int,
  top_row: Int,
  others: [Block],
  story: Int,
  shape: Shape,
) -> Block? {
  claim if result is some(block) {
    block.story == story
      and block.shape == shape
      and block.row >= top_row
      and is_clear(book, page, others, block)
  }

  sheet = book.sheet(page, top_row)
  var best: Block? = none, best_merit = -F64.infinity(), column = 0
  while column <= sheet.page.columns - shape.columns {
    block = sheet.highest_block(others, story, shape, column)
    if sheet.page.holds(block.rect()) and keeps_to(top_row, others, block) {
      score = merit_on(book, page, others, block)
      if best is none or score > best_merit { (best, best_merit) = (block, score) }
    }

    column = sheet.next_column(others, column)
  }

  best
}

// A story is as important as its rank among those on its page makes it.
pub fn merit_on(book: Book, page: Int, others: [Block], block: Block) -> F64 {
  rank = others.count(other => other.story < block.story)
  merit_of_place(book.pages[page], Block { ..block, story: rank })
}

// Whether a block starts at the top row if it leads its page, and otherwise no higher.
fn keeps_to(top_row: Int, others: [Block], block: Block) -> Bool {
  block.row == top_row or (block.row > top_row and others.any(other => other.story < block.story))
}

// Returns the row where a page's lead starts, if that's a more important story than this one.
fn lead_row(blocks: [Block], story: Int) -> Int? {
  claim if is_led_by_first(blocks, story) { result == blocks[0].row }

  lead = try blocks.min_by(block => block.story)
  if lead.story < story { lead.row } else { none }
}

// Returns the top row of a page that a story starts on, or none if it would lead there and can't.
pub fn start_row(book: Book, laid: [List<Block>], story: Int, page: Int) -> Int? {
  if lead_row(laid[page], story) is some(row) { return row }
  var highest: Int? = none
  for way in book.ways[story] {
    row = highest_row(book, page, way.starts) else continue
    if highest is some(other) and other <= row { continue }
    if way.jump_after is none or could_land(book, laid, story, way, page) { highest = row }
  }

  highest
}

// The same for a page that it's continued on.
pub fn landing_row(book: Book, laid: [List<Block>], story: Int, way: Way, page: Int) -> Int? {
  lead_row(laid[page], story) else highest_row(book, page, way.rests)
}

// Returns the highest row where the notices leave room for any of the shapes.
fn highest_row(book: Book, page: Int, shapes: [Shape]) -> Int? {
  var highest = book.pages[page].rows
  for shape in shapes {
    room = book.pages[page].highest_room(shape.columns, shape.rows) else continue
    highest = min(highest, room.row)
  }

  if highest < book.pages[page].rows { highest } else { none }
}

// Whether the rest of a story has room after a page, among the more important stories.
fn could_land(book: Book, laid: [List<Block>], story: Int, way: Way, from: Int) -> Bool {
  ahead = laid.map(blocks => blocks.filter(block => block.story < story))
  best_landing(book, ahead, story, way, from, 1) is not none
}

// Whether a story can start on the front page, and no more important one does.
fn has_to_lead(book: Book, laid: [List<Block>], story: Int) -> Bool {
  book.stories[story].may_start_on(0)
    and lead_row(laid[0], story) is none
    and start_row(book, laid, story, 0) is not none
}
