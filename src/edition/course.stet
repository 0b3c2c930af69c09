// Where a page's lead has to start, and when a story may be held over from an edition. Like the
// words in ../rules.stet, these call none of the code that they judge. They count pages as they
// were offered, so a page that was left out still counts as room.
import ../held { Spot, could_run_alone }
import ../layout { HeldOver }
import ../page { Page }
import ../rect { Rect }
import ../room { needs_jump_line, rest_fits_in }
import ../rules { is_in_free_space, never_side_by_side, share_no_cell }
import ../story { Story }
import ./edition { EditionBlock, EditionPage }

// Any way to run a story, whether or not the search would think of it. The landing counts only if
// the spot leaves the story to be continued, and its setting's paragraphs are those of both blocks.
pub data Course { page: Int, spot: Spot, landing_page: Int, landing: Spot }

// The blocks on the page that was offered at this position. One that was left out has none.
pub spec fn blocks_at(laid: [EditionPage], position: Int) -> [EditionBlock] {
  page = laid.first_where(each => each.position == position) else return []
  page.blocks
}

// If the story could start on the front page, then it or a more important one is there.
pub spec fn has_no_claim_to_lead(
  pages: [Page],
  story: Story,
  rank: Int,
  laid: [EditionPage],
  keeps_headlines_apart: Bool,
) -> Bool {
  every course: Course {
    if course.page == 0
        and could_take_course(pages, story, rank, course, laid, keeps_headlines_apart) {
      any placed in blocks_at(laid, 0) { placed.story <= rank }
    }
  }
}

// A page's first block could start no higher, with any cut whose rest could land among the more
// important stories. If it's a continuation, the jump is taken as it stands.
pub spec fn is_led_from_the_top(
  pages: [Page],
  stories: [Story],
  page: Int,
  laid: [EditionPage],
  keeps_headlines_apart: Bool,
) -> Bool {
  if not (0 <= page < pages.size) { return false }
  lead = blocks_at(laid, page).first() else return true
  story = stories.get(lead.story) else return false
  if lead.continued_from is not none {
    return lands_no_higher(pages[page], story, lead.first_paragraph, lead.block.row)
  }

  every course: Course {
    if course.page == page
        and could_take_course(pages, story, lead.story, course, laid, keeps_headlines_apart) {
      course.spot.block.row >= lead.block.row
    }
  }
}

pub spec fn lands_no_higher(page: Page, story: Story, first: Int, row: Int) -> Bool {
  every spot: Spot {
    if could_land_alone(page, story, first, spot) { spot.block.row >= row }
  }
}

// The story could run nowhere, and its reason is the right one. Only the more important stories
// count as being in the way.
pub spec fn is_rightly_held_from_edition(
  pages: [Page],
  story: Story,
  held: HeldOver,
  laid: [EditionPage],
  keeps_headlines_apart: Bool,
) -> Bool {
  (every course: Course {
    not could_take_course(pages, story, held.story, course, laid, keeps_headlines_apart)
  }) and (held.reason == :no_room) == has_a_course(pages, story)
}

pub spec fn has_a_course(pages: [Page], story: Story) -> Bool {
  any course: Course { could_run_by_itself(pages, story, course) }
}

// Whether the story could take a course along with those ahead of it, and break no rule.
pub spec fn could_take_course(
  pages: [Page],
  story: Story,
  rank: Int,
  course: Course,
  laid: [EditionPage],
  keeps_headlines_apart: Bool,
) -> Bool {
  could_run_by_itself(pages, story, course)
    and could_join(
      blocks_at(laid, course.page),
      rank,
      course.spot.block,
      headline_of(story, course.spot),
      keeps_headlines_apart,
    )
    and if needs_jump_line(story, course.spot.setting.paragraphs) {
      could_join(
        blocks_at(laid, course.landing_page),
        rank,
        course.landing.block,
        jump_headline_of(story, course.landing),
        keeps_headlines_apart,
      )
    }
}

// Whether a block is clear of a page's more important stories, and no higher than the first of
// them.
pub spec fn could_join(
  blocks: [EditionBlock],
  rank: Int,
  block: Rect,
  headline: Rect,
  keeps_headlines_apart: Bool,
) -> Bool {
  every at, placed in blocks {
    if placed.story < rank {
      share_no_cell(placed.block, block)
        and (if keeps_headlines_apart { never_side_by_side(placed.headline, headline) })
        and if at == 0 { block.row >= placed.block.row }
    }
  }
}

pub spec fn could_run_by_itself(pages: [Page], story: Story, course: Course) -> Bool {
  first = course.spot.setting.paragraphs
  0 <= course.page < pages.size
    and (if story.start_page is some(tie) { course.page == tie })
    and could_run_alone(pages[course.page], story, course.spot)
    and if needs_jump_line(story, first) {
      course.page < course.landing_page < pages.size
        and could_land_alone(pages[course.landing_page], story, first, course.landing)
    }
}

pub spec fn could_land_alone(page: Page, story: Story, first: Int, spot: Spot) -> Bool {
  rest_fits_in(story, spot.setting.span, first, spot.setting.paragraphs, spot.block.rows)
    and spot.block.columns == story.spans[spot.setting.span].columns
    and is_in_free_space(page, spot.block)
}

pub spec fn headline_of(story: Story, spot: Spot) -> Rect {
  span = story.spans.get(spot.setting.span) else return spot.block
  Rect { ..spot.block, rows: span.headline_rows }
}

pub spec fn jump_headline_of(story: Story, spot: Spot) -> Rect {
  span = story.spans.get(spot.setting.span) else return spot.block
  Rect { ..spot.block, rows: span.jump_headline_rows else span.headline_rows }
}
