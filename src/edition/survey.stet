// The room that an edition's blocks leave for one story, and its best block on any page.
import ../board { Block }
import ../claims/edition/page_leads { lands_no_higher }
import ../rect { max_measure }
import ../shape { Least, Shape }
import ./book { Book, Way }
import ./gaps { Gap, are_gaps_of, gaps_for, rule_out }
import ./lead { landing_row }
import ./leg { best_leg }
import ./proofs/sound { is_led_by_first, may_join_page }
import ./proofs/ways { can_land, comes_last, fits_above, has_no_place, is_placed_as_asked }
import ./run { Leg }

pub type Survey {
  pub readonly book: read Book,
  pub readonly laid: [List<Block>],
  pub readonly story: Int,
  // Each page's gaps. They only save time.
  gaps: List<List<Gap>>,
}
  claim are_gaps_of(@book, @laid, @gaps)

pub fn Survey.new(book: Book, laid: [List<Block>], story: Int) -> Survey {
  claim identical(result.book, book) and result.laid == laid and result.story == story

  Survey { book, laid, story, gaps: gaps_for(book, laid, story) }
}

// Returns the story's best block on a page whose lead starts at `top_row`, of those shapes that run
// the `least` that's asked for.
pub fn Survey.best_leg_on(self, page: Int, top_row: Int, shapes: [Shape], least: Least) -> Leg? {
  claim if result is some(leg) {
    0 <= page < @laid.size
      and shapes.has(leg.block.shape)
      and is_placed_as_asked(@book, page, top_row, @laid[page], @story, leg)
  }

  claim if result is none
      and top_row >= 0
      and @laid.get(page) is some(others)
      and (others.size == 0 or is_led_by_first(others, @story)) {
    every shape in shapes {
      if shape.runs(least) { has_no_place(@book, page, others, shape, top_row) }
    }
  }

  // Shortcut: a shape that's deeper than the page's gap has no place there.
  gaps = @gaps[page]
  worth_trying = shapes.filter(shape => not rule_out(gaps, shape) and shape.runs(least))
  prove every shape in shapes {
    if rule_out(gaps, shape) { has_no_place(@book, page, @laid[page], shape, top_row) }
  }

  if worth_trying.is_empty() { return none }
  best_leg(@book, page, top_row, @laid[page], @story, worth_trying)
}

// Returns the continuation that runs the most, on the nearest page after `from` that has room for
// it.
pub fn Survey.best_landing(self, way: Way, from: Int, paragraphs: Int) -> Leg? {
  spec is_last_in = comes_last(@book, @laid, @story) and @book.ways[@story].has(way)
  claim if result is some(leg)
      and is_last_in
      and @laid[leg.page].size == 0
      and way.jump_after is some(first) {
    lands_no_higher(@book.pages[leg.page], @book.stories[@story], first, leg.block.row)
  }

  claim if paragraphs == 1 and is_last_in {
    (result is not none) == can_land(@book, @laid, way, from)
  }

  claim if result is some(leg) {
    from < leg.page < @book.pages.size
      and 0 <= leg.page < @laid.size
      and leg.block.story == @story
      and way.rests.has(leg.block.shape)
      and may_join_page(@book, @laid[leg.page], leg)
  }

  var best: Leg? = none, least = Least { paragraphs }
  for page in from + 1..@book.pages.size {
    invariant if paragraphs == 1 and is_last_in {
      if best is none {
        least == (Least {}) and every tried in from + 1..page {
          not fits_above(@book, @laid, tried, way.rests, max_measure)
        }
      } else {
        can_land(@book, @laid, way, from)
      }
    }

    top_row = landing_row(@book, @laid, @story, way, page) else continue
    leg = @best_leg_on(page, top_row, way.rests, least) else continue

    // Shortcut: no later page could take more than all of it.
    if leg.block.shape.paragraphs == @book.stories[@story].paragraph_count() { return leg }
    (best, least) = (leg, leg.block.shape.and_more())
  }

  best
}
