// Why a shape that a gap rules out has no room on that page.
part of gaps

spec fn is_free(page: Page, taken: [Rect], room: Rect) -> Bool {
  is_on_page(page, room) and every rect in taken { rect.rows >= 1 and not overlap(rect, room) }
}

pub spec fn are_gaps_of(book: Book, laid: [List<Block>], gaps: [List<Gap>]) -> Bool {
  gaps.size == laid.size
    and every page, blocks in laid { are_gaps_on(book, page, blocks, gaps[page]) }
}

pub spec fn are_gaps_on(book: Book, page: Int, blocks: [Block], gaps: [Gap]) -> Bool {
  every gap in gaps {
    every block: Block {
      if 0 <= page < book.pages.size
          and block.shape.columns == gap.columns
          and Sheet {
            page: book.pages[page],
            top_row: 0,
            keeps_headlines_apart: book.keeps_headlines_apart,
          }.is_open(blocks, block) {
        block.shape.rows <= gap.rows
      }
    }
  }
}
