// What the proofs know of the runs in a finished edition.
import ../board { Block }
import ../room { needs_jump_line }
import ../rules { is_in_free_space, never_side_by_side, share_no_cell }
import ./book { Book }
import ./run { Leg, Run, blocks_on }

pub spec fn is_sound(book: Book, runs: [Run]) -> Bool {
  (every at, run in runs {
    tells_its_story(book, run) and every earlier in runs[..at] { earlier.story() < run.story() }
  }) and every page in 0..book.pages.size { are_sound_blocks(book, page, blocks_on(runs, page)) }
}

// The run's pages and shapes are ones that its story's editor allowed, and they agree on the jump.
pub spec fn tells_its_story(book: Book, run: Run) -> Bool {
  story = book.stories.get(run.story()) else return false
  shape = run.start.block.shape
  0 <= run.start.page < book.pages.size
    and (if story.start_page is some(tie) { run.start.page == tie })
    and shape.suits(story)
    and needs_jump_line(story, shape.paragraphs) == (run.rest is not none)
    and if run.rest is some(rest) {
      run.start.page < rest.page < book.pages.size
        and rest.block.story == run.story()
        and rest.block.shape.continues(story, shape.paragraphs)
    }
}

pub spec fn are_sound_blocks(book: Book, page: Int, blocks: [Block]) -> Bool {
  every at, block in blocks {
    is_clear(book, page, blocks[..at], block)
      and block.row >= blocks[0].row
      and every earlier in blocks[..at] { earlier.story < block.story }
  }
}

pub spec fn is_clear(book: Book, page: Int, others: [Block], block: Block) -> Bool {
  0 <= page < book.pages.size
    and is_in_free_space(book.pages[page], block.rect())
    and every other in others {
      share_no_cell(other.rect(), block.rect())
        and if book.keeps_headlines_apart { never_side_by_side(other.headline(), block.headline()) }
    }
}

// What `allows` and `best_run` guarantee of a run.
pub spec fn may_join(book: Book, others: [Run], run: Run) -> Bool {
  tells_its_story(book, run)
    and may_join_page(book, blocks_on(others, run.start.page), run.start)
    and if run.rest is some(rest) { may_join_page(book, blocks_on(others, rest.page), rest) }
}

pub spec fn may_join_page(book: Book, others: [Block], leg: Leg) -> Bool {
  is_clear(book, leg.page, others, leg.block)
    and is_no_higher_than_lead(others, leg.block.story, leg.block.row)
}

pub spec fn is_no_higher_than_lead(others: [Block], story: Int, row: Int) -> Bool {
  if is_led_by_first(others, story) { row >= others[0].row }
}

// The first block outranks this story and all the rest.
pub spec fn is_led_by_first(others: [Block], story: Int) -> Bool {
  others.size > 0
    and others[0].story < story
    and every at in 1..others.size { others[0].story < others[at].story }
}
