// Places one block of a story on one page of an edition.
import ../board { Block }
import ../merit { merit_of_place }
import ../shape { Shape }
import ../sheet { Request }
import ./book { Book }
import ./lead { lead_row }
import ./proofs/sound { is_led_by_first }
import ./proofs/ways { has_no_place, is_placed_as_asked }
import ./run { Leg }

// Returns a story's best block on a page whose lead starts at `top_row`: one with a picture, then
// the one with the most paragraphs, and then the one with the most merit.
pub fn best_leg(
  book: Book,
  page: Int,
  top_row: Int,
  others: [Block],
  story: Int,
  shapes: [Shape],
) -> Leg? {
  claim if result is some(leg) {
    shapes.has(leg.block.shape) and is_placed_as_asked(book, page, top_row, others, story, leg)
  }

  claim if result is none
      and top_row >= 0
      and (others.size == 0 or is_led_by_first(others, story)) {
    every shape in shapes { has_no_place(book, page, others, shape, top_row) }
  }

  leads = lead_row(others, story) is none
  if leads and others.any(other => other.row < top_row) { return none }

  sheet = book.sheet(page, top_row)
  var from_the_top = copy others
  from_the_top.sort_by_int(other => other.row)
  prove every block: Block {
    sheet.is_open(from_the_top, block) == sheet.is_open(others, block)
  }

  // On a single page, merit weighs all of the shapes at once. Here fullness comes before merit, so
  // they're tried one at a time, and the earlier shape wins a tie.
  var best: Block? = none
  for at, shape in reverse shapes {
    invariant if best is none
        and top_row >= 0
        and (others.size == 0 or is_led_by_first(others, story)) {
      every tried in shapes[at..] { has_no_place(book, page, others, tried, top_row) }
    }

    if best is some(block) and fullness(shape) < fullness(block.shape) { continue }
    request = Request { story, shapes: shapes[at..at + 1], leads }
    block = sheet.best_block(from_the_top, request, each => merit_on(book, page, others, each))
      else continue
    if best is some(other)
        and fullness(shape) == fullness(other.shape)
        and merit_on(book, page, others, block) < merit_on(book, page, others, other) {
      continue
    }

    best = block
  }

  Leg { page, block: try best }
}

fn fullness(shape: Shape) -> (Bool, Int) { (shape.picture is not none, shape.paragraphs) }

// A story is as important as its rank among those on its page makes it.
pub fn merit_on(book: Book, page: Int, others: [Block], block: Block) -> F64 {
  rank = others.count(other => other.story < block.story)
  merit_of_place(book.pages[page], Block { ..block, story: rank })
}
