// Places one block of a story on one page of an edition.
import ../board { Block }
import ../merit { merit_of_place }
import ../shape { Shape }
import ../sheet { highest_is_enough }
import ./book { Book }
import ./lead { keeps_to, lead_row }
import ./proofs/ways { has_no_place, is_placed_as_asked }
import ./run { Leg }
import ./sound { is_clear, is_led_by_first }

// Returns a story's best block on a page whose lead starts at `top_row`: one with a picture, then
// the one with the most paragraphs, and then the one with the most merit.
pub fn best_leg(
  book: Book,
  page: Int,
  top_row: Int,
  others: [Block],
  story: Int,
  shapes: [Shape],
) -> Leg? {
  claim if result is some(leg) {
    shapes.has(leg.block.shape) and is_placed_as_asked(book, page, top_row, others, story, leg)
  }

  claim if result is none
      and top_row >= 0
      and (others.size == 0 or is_led_by_first(others, story)) {
    every shape in shapes { has_no_place(book, page, others, shape, top_row) }
  }

  is_lead = lead_row(others, story) is none
  if is_lead and others.any(other => other.row < top_row) { return none }

  // In this order, a block gets past a whole stack of others in one sweep.
  var from_the_top = copy others
  from_the_top.sort_by_int(other => other.row)
  var best: Block? = none
  prove every block: Block {
    book.sheet(page, 0).is_open(from_the_top, block) == book.sheet(page, 0).is_open(others, block)
  }

  for at, shape in reverse shapes {
    invariant if best is none
        and top_row >= 0
        and (others.size == 0 or is_led_by_first(others, story)) {
      every tried in shapes[at..] { has_no_place(book, page, others, tried, top_row) }
    }

    if best is some(block) and fullness(shape) < fullness(block.shape) { continue }
    block = best_place(book, page, top_row, from_the_top, story, shape) else continue
    if best is some(other)
        and fullness(shape) == fullness(other.shape)
        and merit_on(book, page, others, block) < merit_on(book, page, others, other) {
      continue
    }

    best = block
  }

  Leg { page, block: try best }
}

fn fullness(shape: Shape) -> (Bool, Int) { (shape.picture is not none, shape.paragraphs) }

fn best_place(
  book: Book,
  page: Int,
  top_row: Int,
  others: [Block],
  story: Int,
  shape: Shape,
) -> Block? {
  claim if result is some(block) and others.size == 0 { block.row == top_row }
  claim if result is none
      and top_row >= 0
      and (others.size == 0 or any other in others { other.story < story }) {
    has_no_place(book, page, others, shape, top_row)
  }

  claim if result is some(block) { book.sheet(page, 0).is_open(others, block) }
  claim if result is some(block) {
    block.story == story
      and block.shape == shape
      and block.row >= top_row
      and is_clear(book, page, others, block)
  }

  sheet = book.sheet(page, top_row)
  var best: Block? = none, best_merit = -F64.infinity(), column = 0
  while column <= sheet.page.columns - shape.columns {
    invariant if best is none
        and top_row >= 0
        and (others.size == 0 or any other in others { other.story < story }) {
      every tried: Block {
        if tried.shape == shape
            and tried.column < column
            and (others.size > 0 or tried.row == top_row) {
          not sheet.is_open(others, tried)
        }
      }
    }

    block = sheet.highest_block(others, story, shape, column)
    next = sheet.next_column(others, column)

    // No block that's skipped has room unless this one has.
    prove every skipped: Block {
      if top_row >= 0
          and skipped.shape == shape
          and column <= skipped.column < next
          and sheet.is_open(others, skipped) {
        sheet.is_open(others, block) and block.row <= skipped.row
      }
    } by {
      if top_row >= 0 {
        highest_is_enough(sheet, others, block, next, Block { ..skipped, story })
      }
    }

    if sheet.page.holds(block.rect()) and keeps_to(top_row, others, block) {
      score = merit_on(book, page, others, block)
      if best is none or score > best_merit { (best, best_merit) = (block, score) }
    }

    column = next
  }

  best
}

// A story is as important as its rank among those on its page makes it.
pub fn merit_on(book: Book, page: Int, others: [Block], block: Block) -> F64 {
  rank = others.count(other => other.story < block.story)
  merit_of_place(book.pages[page], Block { ..block, story: rank })
}
