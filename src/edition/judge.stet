// Judges runs that were proposed elsewhere. Every test here keeps a rule.
import ../board { Block }
import ../shape { Shape }
import ./book { Book }
import ./lead { has_to_lead, landing_row, start_row }
import ./proofs/sound { are_ahead, keeps_apart, leads_rightly, may_join, tells_its_story }
import ./proofs/ways { can_lead_front, comes_last, is_as_high, ways_are_enough_to_lead }
import ./run { Leg, Run, by_page }

// Whether a run may join those of the more important stories.
pub fn allows(book: Book, ahead: [Run], run: Run) -> Bool {
  claim if result and are_ahead(book, ahead, run.story()) { leads_rightly(book, ahead, run) }
  claim if result { may_join(book, ahead, run) }

  laid = by_page(ahead, book.pages.size)
  prove if are_ahead(book, ahead, run.story()) { comes_last(book, laid, run.story()) }
  proof ways_are_enough_to_lead(book, ahead, laid, run)
  way = book.way(run.story(), run.jump_after()) else return false
  if run.rest is some(rest) {
    if rest.block.story != run.story() or rest.page <= run.start.page { return false }
    if not leg_fits(book, laid, rest, way.rests) { return false }
  }

  book.stories[run.story()].may_start_on(run.start.page)
    and leg_fits(book, laid, run.start, way.starts)
    and keeps_rule_2(book, laid, run)
}

fn leg_fits(book: Book, laid: [List<Block>], leg: Leg, shapes: [Shape]) -> Bool {
  claim if result {
    shapes.has(leg.block.shape)
      and 0 <= leg.page < laid.size
      and keeps_apart(book, leg.page, laid[leg.page], leg.block)
  }

  shapes.has(leg.block.shape) and book.sheet(leg.page, 0).has_room(laid[leg.page], leg.block)
}

// Whether two runs keep rules 1 and 5 between them.
pub fn are_apart(book: Book, a: Run, b: Run) -> Bool {
  is_clear_of(book, a, b.start) and is_clear_of(book, a, b.last())
}

fn is_clear_of(book: Book, run: Run, leg: Leg) -> Bool {
  other = run.block_on(leg.page) else return true
  book.sheet(leg.page, 0).row_clear_of(other, leg.block) == leg.block.row
}

// Returns the story of the first run that breaks rule 2.
pub fn misled_story(book: Book, runs: [Run]) -> Int? {
  laid = by_page(runs, book.pages.size)
  runs.first_where(run => not keeps_rule_2(book, laid, run)).map(run => run.story())
}

fn keeps_rule_2(book: Book, laid: [List<Block>], run: Run) -> Bool {
  claim if result and comes_last(book, laid, run.story()) and tells_its_story(book, run) {
    is_as_high(book, laid, run)
      and (run.start.page == 0 or not can_lead_front(book, laid, run.story()))
  }

  story = run.story()
  if run.start.page > 0 and has_to_lead(book, laid, story) { return false }
  if run.rest is some(rest) {
    way = book.way(story, run.jump_after()) else return false
    row = landing_row(book, laid, story, way, rest.page) else return false
    if not keeps_to(row, laid[rest.page], rest.block) { return false }
  }

  top_row = start_row(book, laid, story, run.start.page) else return false
  keeps_to(top_row, laid[run.start.page], run.start.block)
}

// Whether a block starts at the top row if it leads its page, and otherwise no higher.
fn keeps_to(top_row: Int, others: [Block], block: Block) -> Bool {
  block.row == top_row or (block.row > top_row and others.any(other => other.story < block.story))
}
