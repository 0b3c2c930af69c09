// Fits ranked stories to a page or a whole edition, as rectangular blocks on a column grid.

pub module

import ./src/board { Board }
import ./src/claims/cells { are_the_holes, is_in_free_space, never_side_by_side, share_no_cell }
import ./src/claims/cuts { is_as_long_as_it_can_be, is_rightly_cut }
import ./src/claims/edition/held_stories { is_rightly_held_from_edition }
import ./src/claims/edition/page_leads { has_no_claim_to_lead, is_led_from_the_top }
import ./src/claims/edition/pages {
  are_in_offered_order, has_every_fixed_page, has_no_page_to_spare, is_sound_page,
}
import ./src/claims/edition/paragraphs { holds_its_paragraphs, is_accounted_for, is_linked }
import ./src/claims/fates { accounts_for }
import ./src/claims/held_over { is_rightly_held }
import ./src/claims/input { has_valid_jump_headlines, is_valid_page, is_valid_story }
import ./src/claims/leading { is_rightly_led }
import ./src/claims/typesetting { holds_paragraphs }
import ./src/edition/book { Book }
import ./src/edition/edition as editions
import ./src/edition/search as edition_search
import ./src/edition/settle as edition_settle
import ./src/layout as layouts
import ./src/page as page_types
import ./src/plan
import ./src/rect as rects
import ./src/search
import ./src/settle { settle }
import ./src/shape as shapes
import ./src/story as story_types

// What goes in.
pub type Rect = rects.Rect
pub type Page = page_types.Page
pub type Story = story_types.Story
pub type Span = story_types.Span
pub type Picture = story_types.Picture

pub data Options {
  // The most steps that the search may take. A step lays one block in a trial layout. With 0, each
  // story just takes room that the more important ones have left.
  budget: Int = 1_000_000,
  allow_side_by_side_headlines: Bool = false,
}

// What comes out.
pub type Layout = layouts.Layout
pub type Placement = shapes.Placement
pub type PlacedPicture = shapes.PlacedPicture
pub type TextColumn = shapes.TextColumn
pub type HeldOver = layouts.HeldOver
pub type HoldReason = layouts.HoldReason
pub type Fate = story_types.Fate
pub type Edition = editions.Edition
pub type EditionPage = editions.EditionPage
pub type EditionBlock = editions.EditionBlock
pub type JumpLine = editions.JumpLine
pub type EditionFate = editions.EditionFate

// Input that makes no sense. A story that merely doesn't fit is held over instead.
pub type InputError = bad_page(PageFault) | bad_story(Int, StoryFault) | negative_budget
pub type PageFault = page_types.PageFault
pub type StoryFault = story_types.StoryFault

InputError is Shown {
  fn text(self) -> Text {
    match self {
      :bad_page(fault) => "the page isn't valid: {fault}"
      :bad_story(index, fault) => "story {index} isn't valid: {fault.advice}"
      :negative_budget => "the budget can't be negative"
    }
  }
}

// Lays out one page. The stories are in order of rank, with the most important first. The same
// arguments always give the same layout.
pub fn fit(page: Page, stories: [Story], options: Options = Options {}) -> Layout fails InputError {
  // Only input that makes no sense is refused.
  claim succeeds
    == (options.budget >= 0
      and is_valid_page(page)
      and every story in stories { is_valid_story(story) })

  // No block is off the page or over a notice.
  claim if succeeds {
    every placed in result.placements { is_in_free_space(page, placed.block) }
  }

  // Placements are in order of rank, no two overlap, and their headlines are kept apart.
  claim if succeeds {
    every i, later in result.placements {
      every earlier in result.placements[..i] {
        earlier.story < later.story
          and share_no_cell(earlier.block, later.block)
          and (options.allow_side_by_side_headlines
            or never_side_by_side(earlier.headline, later.headline))
      }
    }
  }

  // So the first is the lead. It's the most important story that fits among the notices, it's as
  // high as they let it be, and nothing starts above it.
  claim if succeeds { is_rightly_led(page, stories, result.placements) }

  // Every paragraph is accounted for, and none is cut unless its editor allowed that.
  claim if succeeds {
    accounts_for(stories, result.placements, result.held_over, result.paragraphs)
  }

  // Each block has room for its headline, its picture and every line of its placed paragraphs.
  claim if succeeds {
    every placed in result.placements {
      holds_paragraphs(stories[placed.story], placed, result.paragraphs[placed.story])
    }
  }

  // No block has more than 1,000 text columns, however large its measurements.
  claim if succeeds {
    every placed in result.placements { placed.text_columns.size <= 1_000 }
  }

  // A story is held over only if there's no way to add it to the more important ones, even in place
  // of all the less important ones.
  claim if succeeds {
    every held in result.held_over {
      is_rightly_held(
        page,
        stories[held.story],
        held,
        result.placements,
        not options.allow_side_by_side_headlines,
      )
    }
  }

  // No story could run more paragraphs anywhere in the space that its block and the holes make up.
  claim if succeeds {
    every placed in result.placements {
      is_rightly_cut(
        page,
        stories[placed.story],
        placed,
        result.paragraphs[placed.story].count(fate => fate == :placed),
        result.placements,
        not options.allow_side_by_side_headlines,
      )
    }
  }

  // Nor could it where it stands, by moving everything below it down.
  claim if succeeds {
    every placed in result.placements {
      is_as_long_as_it_can_be(
        page,
        stories[placed.story],
        placed,
        result.paragraphs[placed.story].count(fate => fate == :placed),
        result.placements,
        not options.allow_side_by_side_headlines,
      )
    }
  }

  // The holes are exactly the space that's left.
  claim if succeeds {
    are_the_holes(page, result.placements.map(placed => placed.block), result.holes)
  }

  // The search stays within its budget, and lays no block in a trial layout without counting it.
  claim if succeeds { 0 <= result.steps <= options.budget }
  claim if succeeds { plan.place.calls.size <= result.steps }

  if options.budget < 0 { fail :negative_budget }
  if page.fault() is some(fault) { fail :bad_page(fault) }
  for index, story in stories {
    if story.fault() is some(fault) { fail :bad_story(index, fault) }
  }

  board = Board(page, stories, not options.allow_side_by_side_headlines)
  proposal = search.propose(board, options.budget)
  layouts.describe(board, settle(board, proposal.blocks), proposal.steps)
}

// An edition that makes no sense. Each Int is the position of the page or story that's wrong.
pub type EditionError =
  | no_pages
  | bad_page(Int, PageFault)
  | spare_front_page
  | bad_story(Int, StoryFault)
  | bad_start_page(Int)
  | bad_jump_headline(Int)
  | negative_budget

EditionError is Shown {
  fn text(self) -> Text {
    match self {
      :no_pages => "an edition needs at least one page"
      :bad_page(index, fault) => "page {index} isn't valid: {fault}"
      :spare_front_page => "page 0 isn't valid: the front page can't be spare"
      :bad_story(index, fault) => InputError.bad_story(index, fault).text()
      :bad_start_page(index) =>
        "story {index} isn't valid: it's tied to a page that isn't in the edition"
      :bad_jump_headline(index) =>
        "story {index} isn't valid: a jump headline's depth is out of range"
      :negative_budget => InputError.negative_budget.text()
    }
  }
}

// Lays out pages that are given in order, and lands each continued story on a later one. The
// stories are in order of rank, and the budget is for the whole edition. Spare pages that it
// doesn't need are left out. The same arguments always give the same edition.
pub fn fit_edition(pages: [Page], stories: [Story], options: Options = Options {}) -> Edition
    fails EditionError {
  // Only input that makes no sense is refused.
  claim succeeds
    == (options.budget >= 0
      and pages.size > 0
      and not pages[0].is_spare
      and (every page in pages { is_valid_page(page) })
      and every story in stories {
        is_valid_story(story)
          and has_valid_jump_headlines(story)
          and if story.start_page is some(tie) { 0 <= tie < pages.size }
      })

  // The pages keep their order, and only spare ones are left out, as many as can be. None of those
  // had any part of a story, since the claims below find every paragraph on a page that's printed.
  claim if succeeds { are_in_offered_order(pages, result.pages) }
  claim if succeeds { has_every_fixed_page(pages, result.pages) }
  claim if succeeds { has_no_page_to_spare(pages, stories, result.pages) }

  // On each page, nothing overlaps or starts above the lead, and the holes are what's left.
  claim if succeeds {
    every laid in result.pages {
      is_sound_page(pages[laid.position], laid, not options.allow_side_by_side_headlines)
    }
  }

  // Each paragraph is printed once, in order, or is optional and trimmed, or is held over with its
  // whole story.
  claim if succeeds {
    result.paragraphs.size == stories.size
      and every rank, story in stories { is_accounted_for(story, rank, result) }
  }

  claim if succeeds {
    every index, laid in result.pages {
      every placed in laid.blocks {
        0 <= placed.story < stories.size
          and holds_its_paragraphs(
            stories[placed.story],
            result.paragraphs[placed.story],
            index,
            placed,
          )
      }
    }
  }

  // No block has more than 1,000 text columns, however large its measurements.
  claim if succeeds {
    every laid in result.pages {
      every placed in laid.blocks { placed.text_columns.size <= 1_000 }
    }
  }

  // Every jump lands, and no continuation is without its start.
  claim if succeeds {
    every index, laid in result.pages {
      every placed in laid.blocks {
        is_linked(result.pages, result.paragraphs[placed.story], index, placed)
      }
    }
  }

  // A tied story never starts on another page, whether they're counted as printed or as offered.
  claim if succeeds {
    every index, laid in result.pages {
      every placed in laid.blocks {
        if placed.continued_from is none and stories[placed.story].start_page is some(tie) {
          index == tie and laid.position == tie
        }
      }
    }
  }

  // The front page is led by the most important story that can start there, and each page's lead
  // starts as high as the notices let it.
  claim if succeeds {
    every rank, story in stories {
      has_no_claim_to_lead(
        pages,
        story,
        rank,
        result.pages,
        not options.allow_side_by_side_headlines,
      )
    }
  }

  claim if succeeds {
    every index in 0..pages.size {
      is_led_from_the_top(
        pages,
        stories,
        index,
        result.pages,
        not options.allow_side_by_side_headlines,
      )
    }
  }

  // A story is held over only if there's no way to add it to the more important ones, on any page
  // and with or without a jump, even in place of all the less important ones.
  claim if succeeds {
    every held in result.held_over {
      is_rightly_held_from_edition(
        pages,
        stories[held.story],
        held,
        result.pages,
        not options.allow_side_by_side_headlines,
      )
    }
  }

  // The search stays within its budget, and lays no block in a trial layout without counting it.
  claim if succeeds { plan.place.calls.size <= result.steps <= options.budget }

  if options.budget < 0 { fail :negative_budget }
  if pages.is_empty() { fail :no_pages }
  for index, page in pages {
    if page.fault() is some(fault) { fail :bad_page(index, fault) }
  }

  if pages[0].is_spare { fail :spare_front_page }
  for index, story in stories {
    if story.fault() is some(fault) { fail :bad_story(index, fault) }
    if story_types.has_bad_jump_headline(story) { fail :bad_jump_headline(index) }
    if story.start_page is some(page) and not (0 <= page < pages.size) {
      fail :bad_start_page(index)
    }
  }

  book = Book(pages, stories, not options.allow_side_by_side_headlines)
  proposal = edition_search.propose(book, options.budget)
  editions.describe(book, edition_settle.settle(book, proposal.runs), proposal.steps)
}
