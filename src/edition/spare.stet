// Which of the offered pages are printed, and their numbers once they've closed up. Nothing looks
// at a page's spare mark until the stories are fitted.
import ./book { Book }
import ./proofs/sound { tells_its_story }
import ./run { Leg, Run, blocks_on }

part proofs/spare

// Returns the position of each page that's printed, in order.
pub fn pages_to_print(book: Book, runs: [Run]) -> List<Int> {
  claim are_pages_to_print(book, runs, result, book.pages.size)

  var positions = List<Int>()
  for position, page in book.pages {
    if not page.is_spare or runs.any(run => needs_page(book, run, position)) {
      positions.push(position)
    }
  }

  positions
}

// A tied story needs the pages before its own too, or it would start on another page number.
fn needs_page(book: Book, run: Run, position: Int) -> Bool {
  claim result == is_needed_by(book, run, position)

  run.block_on(position) is not none
    or (book.stories[run.story()].start_page is some(tie) and position < tie)
}

// Returns the run with printed page numbers in place of positions.
pub fn renumbered(run: Run, positions: [Int]) -> Run {
  claim is_renumbering(result, run, positions)

  Run {
    start: renumbered_leg(run.start, positions),
    rest: run.rest.map(rest => renumbered_leg(rest, positions)),
  }
}

fn renumbered_leg(leg: Leg, positions: [Int]) -> Leg {
  Leg { ..leg, page: positions.find(leg.page) else panic("a page with a block is printed") }
}
