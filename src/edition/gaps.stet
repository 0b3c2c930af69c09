// The deepest gap that a page has left at each of a story's spans. On a full page, that rules out
// nearly all of a long story's shapes, for much less work than trying them. They only save time.
import ../board { Block }
import ../claims/cells { is_on_page }
import ../page { Page }
import ../rect { Rect, overlap }
import ../shape { Shape }
import ../sheet { Sheet }
import ./book { Book }

part proofs/gaps

// No block that's this wide has room for more than these rows.
pub data Gap { columns: Int, rows: Int }

// Returns each page's gaps, in the order of the story's spans.
pub fn gaps_for(book: Book, laid: [List<Block>], story: Int) -> List<List<Gap>> {
  claim are_gaps_of(book, laid, result)

  List.filled_by(laid.size, page => gaps_on(book, page, laid[page], story))
}

// Whether a shape is too deep for the gap at its span.
pub fn rule_out(gaps: [Gap], shape: Shape) -> Bool {
  gaps.get(shape.span) is some(gap) and shape.rows > gap.rows and shape.columns == gap.columns
}

fn gaps_on(book: Book, page: Int, blocks: [Block], story: Int) -> List<Gap> {
  claim are_gaps_on(book, page, blocks, result)

  var taken = book.pages[page].notices + blocks.map(block => block.rect())
  taken.sort_by_int(rect => rect.row)
  book.stories[story].spans.map(span => deepest_gap(book.pages[page], taken, span.columns))
}

// `taken` is in order from the top.
fn deepest_gap(page: Page, taken: [Rect], columns: Int) -> Gap {
  claim result.columns == columns
  claim every room: Rect {
    if room.columns == columns and is_free(page, taken, room) { room.rows <= result.rows }
  }

  var rows = 0, column = 0
  while column <= page.columns - columns {
    // No room that starts in a column that's been passed is deeper.
    invariant every room: Rect {
      if room.columns == columns and is_free(page, taken, room) and room.column < column {
        room.rows <= rows
      }
    }

    // Moving right opens no gap until one of those in the way has ended.
    var top = 0, next = page.columns
    for rect in taken {
      invariant every room: Rect {
        if room.columns == columns
            and is_free(page, taken, room)
            and room.column < max(next, column) {
          room.rows <= rows or (room.column >= column and room.row >= top)
        }
      }

      if rect.right() <= column or rect.column >= column + columns { continue }
      rows = max(rows, rect.row - top)
      top = max(top, rect.bottom())
      next = min(next, rect.right())
    }

    rows = max(rows, page.rows - top)
    column = next
  }

  Gap { columns, rows }
}
