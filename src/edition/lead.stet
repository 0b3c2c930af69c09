// Rule 2 in an edition: which story has to lead the front page, and the row where each page's lead
// starts. What it asks of a story depends only on the more important ones, so an edition can be
// built from the top rank down.
import ../board { Block }
import ../claims/edition/courses { could_land_alone }
import ../claims/edition/page_leads { lands_no_higher }
import ../claims/spots { Spot }
import ../rect { max_measure }
import ../sheet { highest_row }
import ./book { Book, Way }
import ./proofs/sound { is_led_by_first }
import ./proofs/ways {
  can_land, can_lead_front, can_start, can_take, comes_last, landing_has_shape, no_place_is_higher,
}
import ./survey { Survey }

// Whether a story can start on the front page, and no more important one does.
pub fn has_to_lead(book: Book, laid: [List<Block>], story: Int) -> Bool {
  claim if comes_last(book, laid, story) { result == can_lead_front(book, laid, story) }

  book.stories[story].may_start_on(0)
    and lead_row(laid[0], story) is none
    and start_row(book, laid, story, 0) is not none
}

// Returns the top row of a page that a story starts on, or none if it would lead there and can't.
pub fn start_row(book: Book, laid: [List<Block>], story: Int, page: Int) -> Int? {
  claim if is_led_by_first(laid[page], story) { result == laid[page][0].row }
  claim if comes_last(book, laid, story) and laid[page].size == 0 {
    not can_start(book, laid, story, page, result else max_measure)
      and if result is some(row) { row >= 0 and can_start(book, laid, story, page, row + 1) }
  }

  if lead_row(laid[page], story) is some(row) { return row }
  var highest: Int? = none
  for at, way in book.ways[story] {
    invariant if comes_last(book, laid, story) and laid[page].size == 0 {
      (every tried in book.ways[story][..at] {
        not can_take(book, laid, tried, page, highest else max_measure)
      })
        and if highest is some(row) {
          0 <= row < max_measure and can_start(book, laid, story, page, row + 1)
        }
    }

    own = highest_row(book.pages[page], way.starts)
    proof no_place_is_higher(book, page, way.starts, own)
    row = own else continue
    if highest is some(other) and other <= row { continue }
    if way.jump_after is none or finds_a_landing(book, laid, story, way, page) { highest = row }
  }

  highest
}

// The same for a page that it's continued on.
pub fn landing_row(book: Book, laid: [List<Block>], story: Int, way: Way, page: Int) -> Int? {
  claim if result is some(row)
      and comes_last(book, laid, story)
      and book.ways[story].has(way)
      and laid[page].size == 0
      and way.jump_after is some(first) {
    lands_no_higher(book.pages[page], book.stories[story], first, row)
  }

  if lead_row(laid[page], story) is some(row) { return row }
  highest = highest_row(book.pages[page], way.rests)
  proof no_place_is_higher(book, page, way.rests, highest)
  prove every spot: Spot {
    if comes_last(book, laid, story)
        and book.ways[story].has(way)
        and way.jump_after is some(first)
        and could_land_alone(book.pages[page], book.stories[story], first, spot) {
      spot.block.row >= (highest else 0)
    }
  } by {
    landing_has_shape(book, story, way, page, spot)
  }

  highest
}

// Returns the row where a page's lead starts, if that's a more important story than this one.
pub fn lead_row(blocks: [Block], story: Int) -> Int? {
  claim if blocks.size == 0 { result is none }
  claim if is_led_by_first(blocks, story) { result == blocks[0].row }

  lead = try blocks.min_by(block => block.story)
  if lead.story < story { lead.row } else { none }
}

// Whether the rest of a story has room after a page, among the more important stories.
fn finds_a_landing(book: Book, laid: [List<Block>], story: Int, way: Way, from: Int) -> Bool {
  claim if comes_last(book, laid, story) and book.ways[story].has(way) {
    result == can_land(book, laid, way, from)
  }

  ahead = laid.map(blocks => blocks.filter(block => block.story < story))
  Survey(book, ahead, story).best_landing(way, from, 1) is not none
}
