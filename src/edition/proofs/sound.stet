// What the proofs know of the runs in a finished edition.
import ../../board { Block }
import ../../claims/cells { is_in_free_space, never_side_by_side, share_no_cell }
import ../../claims/depth { needs_jump_line }
import ../../claims/edition/courses { Course, could_run_by_itself, headline_of, jump_headline_of }
import ../../claims/edition/page_leads { lands_no_higher }
import ../../rect { Rect }
import ../book { Book }
import ../run { Leg, Run, blocks_on }

pub spec fn is_sound(book: Book, runs: [Run]) -> Bool {
  (every at, run in runs {
    tells_its_story(book, run) and every earlier in runs[..at] { earlier.story() < run.story() }
  }) and every page in 0..book.pages.size { are_sound_blocks(book, page, blocks_on(runs, page)) }
}

// The run's pages and shapes are ones that its story's editor allowed, and they agree on the jump.
pub spec fn tells_its_story(book: Book, run: Run) -> Bool {
  story = book.stories.get(run.story()) else return false
  shape = run.start.block.shape
  0 <= run.start.page < book.pages.size
    and (if story.start_page is some(tie) { run.start.page == tie })
    and shape.suits(story)
    and needs_jump_line(story, shape.paragraphs) == (run.rest is not none)
    and if run.rest is some(rest) {
      run.start.page < rest.page < book.pages.size
        and rest.block.story == run.story()
        and rest.block.shape.continues(story, shape.paragraphs)
    }
}

pub spec fn are_sound_blocks(book: Book, page: Int, blocks: [Block]) -> Bool {
  every at, block in blocks {
    keeps_apart(book, page, blocks[..at], block)
      and block.row >= blocks[0].row
      and every earlier in blocks[..at] { earlier.story < block.story }
  }
}

pub spec fn keeps_apart(book: Book, page: Int, others: [Block], block: Block) -> Bool {
  0 <= page < book.pages.size
    and is_in_free_space(book.pages[page], block.rect())
    and every other in others {
      share_no_cell(other.rect(), block.rect())
        and if book.keeps_headlines_apart { never_side_by_side(other.headline(), block.headline()) }
    }
}

// What `allows` and `best_run` guarantee of a run.
pub spec fn may_join(book: Book, others: [Run], run: Run) -> Bool {
  tells_its_story(book, run)
    and may_join_page(book, blocks_on(others, run.start.page), run.start)
    and if run.rest is some(rest) { may_join_page(book, blocks_on(others, rest.page), rest) }
}

pub spec fn may_join_page(book: Book, others: [Block], leg: Leg) -> Bool {
  keeps_apart(book, leg.page, others, leg.block)
    and is_no_higher_than_lead(others, leg.block.story, leg.block.row)
}

pub spec fn is_no_higher_than_lead(others: [Block], story: Int, row: Int) -> Bool {
  if is_led_by_first(others, story) { row >= others[0].row }
}

// The first block outranks this story and all the rest.
pub spec fn is_led_by_first(others: [Block], story: Int) -> Bool {
  others.size > 0
    and others[0].story < story
    and every at in 1..others.size { others[0].story < others[at].story }
}

pub spec fn are_ahead(book: Book, runs: [Run], story: Int) -> Bool {
  0 <= story < book.stories.size
    and is_sound(book, runs)
    and every run in runs { run.story() < story }
}

// Each of the first `count` stories has a run, or else no room among the more important ones that
// do.
pub spec fn is_full(book: Book, runs: [Run], count: Int) -> Bool {
  every story in 0..count {
    (any run in runs { run.story() == story }) or has_no_room(book, runs, story)
  }
}

pub spec fn has_no_room(book: Book, runs: [Run], story: Int) -> Bool {
  every course: Course { not is_open_course(book, runs, story, course) }
}

// Rule 2, for a run that leads a page or could have led the front one.
pub spec fn leads_rightly(book: Book, runs: [Run], run: Run) -> Bool {
  story = book.stories.get(run.story()) else return false
  (every course: Course {
    if is_open_course(book, runs, run.story(), course)
        and would_lead(runs, course.page, run.story()) {
      (if course.page == 0 { run.start.page == 0 })
        and if course.page == run.start.page { course.spot.block.row >= run.start.block.row }
    }
  })
    and if run.rest is some(rest)
        and book.pages.get(rest.page) is some(page)
        and would_lead(runs, rest.page, run.story()) {
          lands_no_higher(page, story, run.start.block.shape.paragraphs, rest.block.row)
        }
}

pub spec fn would_lead(runs: [Run], page: Int, story: Int) -> Bool {
  every block in blocks_on(runs, page) { block.story >= story }
}

// These two are `could_take_course` and `could_join`, for runs that haven't been typeset.
pub spec fn is_open_course(book: Book, runs: [Run], rank: Int, course: Course) -> Bool {
  story = book.stories.get(rank) else return false
  could_run_by_itself(book.pages, story, course)
    and is_open_block(
      book,
      blocks_on(runs, course.page),
      rank,
      course.spot.block,
      headline_of(story, course.spot),
    )
    and if needs_jump_line(story, course.spot.setting.paragraphs) {
      is_open_block(
        book,
        blocks_on(runs, course.landing_page),
        rank,
        course.landing.block,
        jump_headline_of(story, course.landing),
      )
    }
}

pub spec fn is_open_block(
  book: Book,
  others: [Block],
  rank: Int,
  block: Rect,
  headline: Rect,
) -> Bool {
  every at, other in others {
    if other.story < rank {
      share_no_cell(other.rect(), block)
        and (if book.keeps_headlines_apart { never_side_by_side(other.headline(), headline) })
        and if at == 0 { block.row >= other.row }
    }
  }
}

// A story's room doesn't depend on the less important ones.
pub proof fn lesser_is_no_obstacle(book: Book, runs: [Run], lesser: Run) {
  require lesser.last().block.story == lesser.story()
  claim every story in 0..=lesser.story() {
    every page: Int {
      would_lead(runs + [lesser], page, story) == would_lead(runs, page, story)
    }
  }

  claim every story in 0..=lesser.story() {
    every course: Course {
      is_open_course(book, runs + [lesser], story, course)
        == is_open_course(book, runs, story, course)
    }
  }
}

pub proof fn page_stays_sound(book: Book, runs: [Run], run: Run, page: Int) {
  require are_sound_blocks(book, page, blocks_on(runs, page)) and may_join(book, runs, run)
  require every block in blocks_on(runs, page) { block.story < run.story() }
  claim are_sound_blocks(book, page, blocks_on(runs + [run], page))

  if run.start.page != page and run.rest?.page != page { return }
  leg = if run.start.page == page { run.start } else { run.last() }
  prove blocks_on(runs + [run], page) == blocks_on(runs, page) + [leg.block]
}
