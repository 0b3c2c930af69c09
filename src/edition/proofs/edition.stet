// Why the blocks and fates that are made from sound runs agree with each other.
part of edition

spec fn is_in_place(placed: EditionBlock, block: Block) -> Bool {
  placed.story == block.story
    and placed.block == block.rect()
    and placed.headline == block.headline()
}

spec fn are_in_place(placed: [EditionBlock], blocks: [Block]) -> Bool {
  placed.size == blocks.size and every at, each in placed { is_in_place(each, blocks[at]) }
}

spec fn is_start_of(book: Book, placed: EditionBlock, run: Run) -> Bool {
  story = book.stories.get(run.story()) else return false
  placed.story == run.story()
    and placed.first_paragraph == 0
    and placed.continued_from is none
    and placed.continued_on?.page == run.rest?.page
    and is_typeset(
      story,
      as_placement(placed, placed.continued_on),
      run.start.block.shape.paragraphs,
    )
}

spec fn is_rest_of(book: Book, placed: EditionBlock, run: Run) -> Bool {
  story = book.stories.get(run.story()) else return false
  placed.story == run.story()
    and placed.first_paragraph == run.start.block.shape.paragraphs
    and placed.continued_from?.page == run.start.page
    and placed.continued_on is none
    and is_rest_typeset(
      story,
      as_placement(placed, placed.continued_from),
      placed.first_paragraph,
      run.paragraphs(),
    )
}

spec fn is_block_of(book: Book, placed: EditionBlock, run: Run, page: Int) -> Bool {
  (run.start.page == page and is_start_of(book, placed, run))
    or (run.rest?.page == page and is_rest_of(book, placed, run))
}

// Each block is from one of the runs, and each run that's on the page has its block.
spec fn are_blocks_of(book: Book, blocks: [EditionBlock], runs: [Run], page: Int) -> Bool {
  (every placed in blocks {
    any run in runs { is_block_of(book, placed, run, page) }
  })
    and every run in runs {
      if run.start.page == page or run.rest?.page == page {
        any placed in blocks { is_block_of(book, placed, run, page) }
      }
    }
}

spec fn are_fates_of(fates: [EditionFate], run: Run) -> Bool {
  at_start = run.start.block.shape.paragraphs
  (every at, fate in fates {
    if at < at_start {
      is_placed_on(fate, run.start.page)
    } else if at < run.paragraphs() {
      is_placed_on(fate, run.last().page)
    } else {
      fate == :trimmed
    }
  })
    and paragraphs_on(fates, run.start.page) == at_start
    and if run.rest is some(rest) {
      paragraphs_on(fates, rest.page) == run.paragraphs() - at_start
    }
}

spec fn is_rightly_set(
  book: Book,
  pages: [EditionPage],
  paragraphs: [List<EditionFate>],
  page: Int,
  placed: EditionBlock,
) -> Bool {
  story = book.stories.get(placed.story) else return false
  fates = paragraphs.get(placed.story) else return false
  holds_its_paragraphs(story, fates, page, placed)
    and is_linked(pages, fates, page, placed)
    and if placed.continued_from is none and story.start_page is some(tie) {
      page == tie and pages.get(page)?.position == tie
    }
}

// The run, which has printed page numbers, is wholly on these pages, and its tie is a position too.
spec fn is_within(book: Book, run: Run, pages: [EditionPage]) -> Bool {
  tells_its_story(book, run)
    and run.last().page < pages.size
    and if book.stories[run.story()].start_page is some(tie) { pages[tie].position == tie }
}

proof fn still_sound(book: Book, runs: [Run], positions: [Int], printed: [Run]) {
  require is_sound(book, runs) and are_pages_to_print(book, runs, positions, book.pages.size)
  require are_renumberings(printed, runs, positions)
  claim every at, run in printed {
    tells_its_story(book, run) and every earlier in printed[..at] { earlier.story() < run.story() }
  }

  claim every page, position in positions {
    are_sound_blocks(book, position, blocks_on(printed, page))
  }

  prove every at, run in printed { tells_its_story(book, run) } by {
    still_tells_its_story(book, runs, positions, runs[at], run)
  }

  prove every page, position in positions {
    blocks_on(printed, page) == blocks_on(runs, position)
  } by {
    same_blocks(printed, runs, positions, page)
  }
}

spec fn are_pages_of(book: Book, pages: [EditionPage], printed: [Run], positions: [Int]) -> Bool {
  pages.size == positions.size
    and (every run in printed { is_within(book, run, pages) })
    and every page, laid in pages {
      laid.position == positions[page]
        and are_blocks_of(book, laid.blocks, printed, page)
        and are_in_place(laid.blocks, blocks_on(printed, page))
    }
}

spec fn are_the_right_pages(book: Book, pages: [EditionPage]) -> Bool {
  are_in_offered_order(book.pages, pages)
    and has_every_fixed_page(book.pages, pages)
    and has_no_page_to_spare(book.pages, book.stories, pages)
}

proof fn right_pages(
  book: Book,
  runs: [Run],
  positions: [Int],
  printed: [Run],
  pages: [EditionPage],
) {
  require are_pages_to_print(book, runs, positions, book.pages.size)
  require are_renumberings(printed, runs, positions)
    and are_pages_of(book, pages, printed, positions)
  claim are_the_right_pages(book, pages)

  prove every page, laid in pages {
    if book.pages[laid.position].is_spare and laid.blocks.size == 0 {
      any later in pages {
        later.position > laid.position and starts_a_tied_story(book.stories, later)
      }
    }
  } by {
    blank_precedes_a_tie(book, runs, positions, printed, pages, page)
  }
}

proof fn blank_precedes_a_tie(
  book: Book,
  runs: [Run],
  positions: [Int],
  printed: [Run],
  pages: [EditionPage],
  page: Int,
) {
  require are_pages_to_print(book, runs, positions, book.pages.size)
  require are_renumberings(printed, runs, positions)
    and are_pages_of(book, pages, printed, positions)
  require 0 <= page < pages.size
  claim if book.pages[positions[page]].is_spare and pages[page].blocks.size == 0 {
    any later in pages {
      later.position > positions[page] and starts_a_tied_story(book.stories, later)
    }
  }

  if not book.pages[positions[page]].is_spare or pages[page].blocks.size > 0 { return }
  at = runs.find_where(run => is_needed_by(book, run, positions[page])) else return
  run = printed[at]
  run_is_printed(book, printed, pages, run)

  // The run has no block on this page, so it can only need it for its tie.
  prove starts_a_tied_story(book.stories, pages[run.start.page])
}

// These are the runs' blocks on the page offered at this position, each as a start or a
// continuation just as in its run.
spec fn is_as_fitted(runs: [Run], blocks: [EditionBlock], position: Int) -> Bool {
  are_in_place(blocks, blocks_on(runs, position)) and every placed in blocks {
    any run in runs { is_leg_of(placed, run, position) }
  }
}

spec fn is_leg_of(placed: EditionBlock, run: Run, position: Int) -> Bool {
  placed.story == run.story()
    and if placed.continued_from is none {
      run.start.page == position
    } else {
      run.rest?.page == position and placed.first_paragraph == run.start.block.shape.paragraphs
    }
}

spec fn are_as_fitted(book: Book, runs: [Run], pages: [EditionPage]) -> Bool {
  every position in 0..book.pages.size { is_as_fitted(runs, blocks_at(pages, position), position) }
}

proof fn same_places(
  book: Book,
  runs: [Run],
  positions: [Int],
  printed: [Run],
  pages: [EditionPage],
) {
  require are_pages_to_print(book, runs, positions, book.pages.size)
  require are_renumberings(printed, runs, positions)
    and are_pages_of(book, pages, printed, positions)
  claim are_as_fitted(book, runs, pages)

  prove every position in 0..book.pages.size {
    is_as_fitted(runs, blocks_at(pages, position), position)
  } by {
    same_place(book, runs, positions, printed, pages, position)
  }
}

proof fn same_place(
  book: Book,
  runs: [Run],
  positions: [Int],
  printed: [Run],
  pages: [EditionPage],
  position: Int,
) {
  require are_pages_to_print(book, runs, positions, book.pages.size)
  require are_renumberings(printed, runs, positions)
    and are_pages_of(book, pages, printed, positions)
  require 0 <= position < book.pages.size
  claim is_as_fitted(runs, blocks_at(pages, position), position)

  page = pages.find_where(laid => laid.position == position) else {
    prove not positions.has(position)
    prove every run in runs { not is_needed_by(book, run, position) }
    prove blocks_on(runs, position).size == 0
    return
  }

  same_blocks(printed, runs, positions, page)
  prove every placed in pages[page].blocks {
    every at, run in printed {
      if is_block_of(book, placed, run, page) { is_leg_of(placed, runs[at], position) }
    }
  }
}

proof fn run_is_printed(book: Book, runs: [Run], pages: [EditionPage], run: Run) {
  require runs.has(run) and is_within(book, run, pages)
  require every page, laid in pages { are_blocks_of(book, laid.blocks, runs, page) }
  claim any placed in pages[run.start.page].blocks { is_start_of(book, placed, run) }
  claim if run.rest is some(rest) {
    any placed in pages[rest.page].blocks { is_rest_of(book, placed, run) }
  }
}

proof fn block_agrees(
  book: Book,
  runs: [Run],
  pages: [EditionPage],
  paragraphs: [List<EditionFate>],
  page: Int,
  placed: EditionBlock,
) {
  require paragraphs.size == book.stories.size
  require every rank, fates in paragraphs { fates.size == book.stories[rank].paragraph_count() }
  require every run in runs {
    is_within(book, run, pages) and are_fates_of(paragraphs[run.story()], run)
  }

  require every index, laid in pages { are_blocks_of(book, laid.blocks, runs, index) }
  require any run in runs { is_block_of(book, placed, run, page) }
  claim is_rightly_set(book, pages, paragraphs, page, placed)

  run = runs.first_where(each => is_block_of(book, placed, each, page)) else return
  run_is_printed(book, runs, pages, run)
}

// Typesetting the runs opens no room for a story.
proof fn same_room(book: Book, runs: [Run], pages: [EditionPage]) {
  require are_as_fitted(book, runs, pages)
  claim every rank, story in book.stories {
    every course: Course {
      if could_take_course(book.pages, story, rank, course, pages, book.keeps_headlines_apart) {
        is_open_course(book, runs, rank, course)
      }
    }
  }
}

spec fn is_every_page_rightly_led(book: Book, pages: [EditionPage]) -> Bool {
  (every rank, story in book.stories {
    has_no_claim_to_lead(book.pages, story, rank, pages, book.keeps_headlines_apart)
  })
    and every page in 0..book.pages.size {
      is_led_from_the_top(book.pages, book.stories, page, pages, book.keeps_headlines_apart)
    }
}

proof fn same_leads(book: Book, runs: [Run], pages: [EditionPage]) {
  require is_sound(book, runs) and is_full(book, runs, book.stories.size)
  require every run in runs { leads_rightly(book, runs, run) }
  require are_as_fitted(book, runs, pages)
  claim is_every_page_rightly_led(book, pages)

  prove every rank, story in book.stories {
    has_no_claim_to_lead(book.pages, story, rank, pages, book.keeps_headlines_apart)
  } by {
    same_front(book, runs, pages, rank)
  }

  prove every page in 0..book.pages.size {
    is_led_from_the_top(book.pages, book.stories, page, pages, book.keeps_headlines_apart)
  } by {
    same_lead(book, runs, pages, page)
  }
}

proof fn same_front(book: Book, runs: [Run], pages: [EditionPage], rank: Int) {
  require 0 <= rank < book.stories.size and is_full(book, runs, book.stories.size)
  require every run in runs { leads_rightly(book, runs, run) }
  require are_as_fitted(book, runs, pages)
  claim has_no_claim_to_lead(
    book.pages,
    book.stories[rank],
    rank,
    pages,
    book.keeps_headlines_apart,
  )

  same_room(book, runs, pages)
  if book.pages.size == 0 or not would_lead(runs, 0, rank) { return }
  run = runs.first_where(each => each.story() == rank) else return
  prove if run.start.page == 0 { blocks_on(runs, 0).has(run.start.block) }
}

proof fn same_lead(book: Book, runs: [Run], pages: [EditionPage], page: Int) {
  require 0 <= page < book.pages.size
  require every run in runs {
    tells_its_story(book, run) and leads_rightly(book, runs, run)
  }

  require are_as_fitted(book, runs, pages)
  require every at, block in blocks_on(runs, page) {
    at == 0 or block.story > blocks_on(runs, page)[0].story
  }

  claim is_led_from_the_top(book.pages, book.stories, page, pages, book.keeps_headlines_apart)

  lead = blocks_at(pages, page).first() else return
  run = runs.first_where(each => is_leg_of(lead, each, page)) else return
  prove would_lead(runs, page, run.story()) and leads_rightly(book, runs, run)
  block = if run.start.page == page { run.start.block } else { run.last().block }
  prove is_in_place(lead, block)
  if run.start.page == page { same_room(book, runs, pages) }
}
