// The finished edition, as a caller sees it.
import ../board { Block }
import ../claims/edition/courses { Course, blocks_at, could_take_course, has_a_course }
import ../claims/edition/held_stories { is_rightly_held_from_edition }
import ../claims/edition/page_leads { has_no_claim_to_lead, is_led_from_the_top }
import ../claims/edition/pages {
  are_in_offered_order, has_every_fixed_page, has_no_page_to_spare, is_sound_page,
  starts_a_tied_story,
}
import ../claims/edition/paragraphs {
  as_placement, holds_its_paragraphs, is_accounted_for, is_linked, is_placed_on, paragraphs_on,
}
import ../claims/typesetting { is_rest_typeset, is_typeset }
import ../layout { HeldOver, HoldReason }
import ../rect { Rect }
import ../shape { PlacedPicture, Placement, TextColumn, typeset, typeset_rest }
import ./book { Book }
import ./proofs/sound {
  are_sound_blocks, has_no_room, is_full, is_open_course, is_sound, leads_rightly, tells_its_story,
  would_lead,
}
import ./run { Leg, Run, blocks_on }
import ./seat { fits_alone }
import ./spare {
  are_pages_to_print, are_renumberings, is_needed_by, pages_to_print, renumbered, same_blocks,
  still_tells_its_story,
}

part proofs/edition

pub data Edition {
  // The pages to print. A page's number, in a jump line or a fate, is its index here.
  pages: List<EditionPage>,
  // In order of rank.
  held_over: List<HeldOver>,
  // `paragraphs[s][p]` is what became of paragraph p of story s.
  paragraphs: List<List<EditionFate>>,
  // How much of the budget was spent.
  steps: Int,
}

pub data EditionPage {
  // Where the page is in the list that was offered.
  position: Int,
  // In order of rank, so the first leads the page.
  blocks: List<EditionBlock>,
  // What no block or notice covers, from the top down. Holes don't overlap.
  holes: List<Rect>,
}

// The start of a story, or its continuation. The first six fields are as in a Placement.
pub data EditionBlock {
  story: Int,
  span: Int,
  block: Rect,
  headline: Rect,
  picture: PlacedPicture?,
  text_columns: List<TextColumn>,
  // The text columns count their lines from the start of this paragraph.
  first_paragraph: Int = 0,
  continued_on: JumpLine? = none,
  continued_from: JumpLine? = none,
}

// Where to print "Continued on page 2" or "Continued from page 1". `page` is the other block's,
// counting from 0.
pub data JumpLine { rect: Rect, page: Int }

// What became of one paragraph. One that's placed has its page.
pub type EditionFate = placed(Int) | trimmed | held_over

pub fn describe(book: Book, runs: [Run], steps: Int) -> Edition {
  proved require is_sound(book, runs) and is_full(book, runs, book.stories.size)
  proved require every run in runs { leads_rightly(book, runs, run) }
  claim is_every_page_rightly_led(book, result.pages)
  claim every held in result.held_over {
    0 <= held.story < book.stories.size
      and is_rightly_held_from_edition(
        book.pages,
        book.stories[held.story],
        held,
        result.pages,
        book.keeps_headlines_apart,
      )
  }

  claim result.steps == steps and result.paragraphs.size == book.stories.size
  claim are_the_right_pages(book, result.pages)
  claim every laid in result.pages {
    is_sound_page(book.pages[laid.position], laid, book.keeps_headlines_apart)
  }

  claim every rank, story in book.stories { is_accounted_for(story, rank, result) }
  claim every page, laid in result.pages {
    every placed in laid.blocks {
      is_rightly_set(book, result.pages, result.paragraphs, page, placed)
    }
  }

  positions = pages_to_print(book, runs)
  printed = runs.map(run => renumbered(run, positions))
  prove are_renumberings(printed, runs, positions)
  proof still_sound(book, runs, positions, printed)

  var held_over = List<HeldOver>(), paragraphs = List<List<EditionFate>>()
  for rank, story in book.stories {
    invariant every run in printed {
      if run.story() < rank { are_fates_of(paragraphs[run.story()], run) }
    }

    invariant every held in held_over {
      every fate in paragraphs[held.story] { fate == :held_over }
    }

    invariant every held in held_over {
      has_no_room(book, runs, held.story)
        and (held.reason == :no_room) == has_a_course(book.pages, book.stories[held.story])
    }

    invariant every done in 0..rank {
      (any held in held_over { held.story == done }) or any run in printed { run.story() == done }
    }

    if printed.first_where(run => run.story() == rank) is some(run) {
      paragraphs.push(fates_of(book, run))
    } else {
      reason: HoldReason = if fits_alone(book, rank) { :no_room } else { :too_large }
      held_over.push(HeldOver { story: rank, reason })
      paragraphs.push(List.filled(story.paragraph_count(), EditionFate.held_over))
    }
  }

  pages =
    List.filled_by(positions.size, page => describe_page(book, printed, page, positions[page]))
  prove are_pages_of(book, pages, printed, positions)
  prove every run in printed {
    any laid in pages {
      any placed in laid.blocks { placed.story == run.story() }
    }
  } by {
    run_is_printed(book, printed, pages, run)
  }

  prove every page, laid in pages {
    every placed in laid.blocks { is_rightly_set(book, pages, paragraphs, page, placed) }
  } by {
    block_agrees(book, printed, pages, paragraphs, page, placed)
  }

  proof right_pages(book, runs, positions, printed, pages)
  proof same_places(book, runs, positions, printed, pages)
  proof same_room(book, runs, pages)
  proof same_leads(book, runs, pages)
  Edition { pages, held_over, paragraphs, steps }
}

fn fates_of(book: Book, run: Run) -> List<EditionFate> {
  proved require tells_its_story(book, run)
  claim result.size == book.stories[run.story()].paragraph_count() and are_fates_of(result, run)

  List.filled_by(book.stories[run.story()].paragraph_count(), at => fate_of(run, at))
}

fn fate_of(run: Run, paragraph: Int) -> EditionFate {
  if paragraph < run.start.block.shape.paragraphs { return :placed(run.start.page) }
  if paragraph < run.paragraphs() { :placed(run.last().page) } else { :trimmed }
}

// The runs have printed page numbers, and so does `page`.
fn describe_page(book: Book, runs: [Run], page: Int, position: Int) -> EditionPage {
  proved require every run in runs { tells_its_story(book, run) }
  proved require 0 <= position < book.pages.size
    and are_sound_blocks(book, position, blocks_on(runs, page))
  claim result.position == position
  claim is_sound_page(book.pages[position], result, book.keeps_headlines_apart)
  claim are_blocks_of(book, result.blocks, runs, page)
  claim are_in_place(result.blocks, blocks_on(runs, page))

  var blocks = List<EditionBlock>()
  for at, run in runs {
    invariant are_blocks_of(book, blocks, runs[..at], page)
    invariant are_in_place(blocks, blocks_on(runs[..at], page))

    if run.start.page == page { blocks.push(start_of(book, run)) }
    if run.rest is some(rest) and rest.page == page { blocks.push(rest_of(book, run, rest)) }
  }

  holes = book.pages[position].holes(blocks.map(placed => placed.block))
  EditionPage { position, blocks, holes }
}

fn start_of(book: Book, run: Run) -> EditionBlock {
  proved require tells_its_story(book, run)
  claim is_start_of(book, result, run) and is_in_place(result, run.start.block)

  block = run.start.block
  placed = typeset(book.stories[block.story], block.story, block.shape, block.rect())
  continued_on = placed.jump_line.map(rect => JumpLine { rect, page: run.last().page })
  EditionBlock { ..without_jumps(placed), continued_on }
}

fn rest_of(book: Book, run: Run, rest: Leg) -> EditionBlock {
  proved require tells_its_story(book, run) and run.rest == rest
  claim is_rest_of(book, result, run) and is_in_place(result, rest.block)

  first_paragraph = run.start.block.shape.paragraphs
  placed = typeset_rest(
    book.stories[run.story()],
    rest.block.story,
    first_paragraph,
    rest.block.shape,
    rest.block.rect(),
  )
  continued_from = placed.jump_line.map(rect => JumpLine { rect, page: run.start.page })
  EditionBlock { ..without_jumps(placed), first_paragraph, continued_from }
}

fn without_jumps(take placed: Placement) -> EditionBlock {
  Placement { story, span, block, headline, picture, text_columns, .. } = take placed
  EditionBlock { story, span, block, headline, picture, text_columns }
}
