// Everywhere that a story could run in an edition. Rules 2 and 6 are stated over these courses.
// They count pages as they were offered, so a page that was left out still counts as room.
import ../../edition/edition { EditionBlock, EditionPage }
import ../../page { Page }
import ../../rect { Rect }
import ../../story { Story }
import ../cells { is_in_free_space, never_side_by_side, share_no_cell }
import ../depth { needs_jump_line, rest_fits_in }
import ../spots { Spot, could_run_alone }

// Any way to run a story, whether or not the search would think of it. The landing counts only if
// the spot leaves the story to be continued, and its setting's paragraphs are those of both blocks.
pub data Course { page: Int, spot: Spot, landing_page: Int, landing: Spot }

// The blocks on the page that was offered at this position. One that was left out has none.
pub spec fn blocks_at(laid: [EditionPage], position: Int) -> [EditionBlock] {
  page = laid.first_where(each => each.position == position) else return []
  page.blocks
}

pub spec fn has_a_course(pages: [Page], story: Story) -> Bool {
  any course: Course { could_run_by_itself(pages, story, course) }
}

// Whether the story could take a course along with those ahead of it, and break no rule.
pub spec fn could_take_course(
  pages: [Page],
  story: Story,
  rank: Int,
  course: Course,
  laid: [EditionPage],
  keeps_headlines_apart: Bool,
) -> Bool {
  could_run_by_itself(pages, story, course)
    and could_join(
      blocks_at(laid, course.page),
      rank,
      course.spot.block,
      headline_of(story, course.spot),
      keeps_headlines_apart,
    )
    and if needs_jump_line(story, course.spot.setting.paragraphs) {
      could_join(
        blocks_at(laid, course.landing_page),
        rank,
        course.landing.block,
        jump_headline_of(story, course.landing),
        keeps_headlines_apart,
      )
    }
}

// Whether a block is clear of a page's more important stories, and no higher than the first of
// them.
pub spec fn could_join(
  blocks: [EditionBlock],
  rank: Int,
  block: Rect,
  headline: Rect,
  keeps_headlines_apart: Bool,
) -> Bool {
  every at, placed in blocks {
    if placed.story < rank {
      share_no_cell(placed.block, block)
        and (if keeps_headlines_apart { never_side_by_side(placed.headline, headline) })
        and if at == 0 { block.row >= placed.block.row }
    }
  }
}

pub spec fn could_run_by_itself(pages: [Page], story: Story, course: Course) -> Bool {
  first = course.spot.setting.paragraphs
  0 <= course.page < pages.size
    and (if story.start_page is some(tie) { course.page == tie })
    and could_run_alone(pages[course.page], story, course.spot)
    and if needs_jump_line(story, first) {
      course.page < course.landing_page < pages.size
        and could_land_alone(pages[course.landing_page], story, first, course.landing)
    }
}

pub spec fn could_land_alone(page: Page, story: Story, first: Int, spot: Spot) -> Bool {
  rest_fits_in(story, spot.setting.span, first, spot.setting.paragraphs, spot.block.rows)
    and spot.block.columns == story.spans[spot.setting.span].columns
    and is_in_free_space(page, spot.block)
}

pub spec fn headline_of(story: Story, spot: Spot) -> Rect {
  span = story.spans.get(spot.setting.span) else return spot.block
  Rect { ..spot.block, rows: span.headline_rows }
}

pub spec fn jump_headline_of(story: Story, spot: Spot) -> Rect {
  span = story.spans.get(spot.setting.span) else return spot.block
  Rect { ..spot.block, rows: span.jump_headline_rows else span.headline_rows }
}
