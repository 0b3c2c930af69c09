// Rule 2 in an edition: which story has to lead the front page, and where each page's lead starts.
import ../../edition/edition { EditionPage }
import ../../page { Page }
import ../../story { Story }
import ../spots { Spot }
import ./courses { Course, blocks_at, could_land_alone, could_take_course }

// If the story could start on the front page, then it or a more important one is there.
pub spec fn has_no_claim_to_lead(
  pages: [Page],
  story: Story,
  rank: Int,
  laid: [EditionPage],
  keeps_headlines_apart: Bool,
) -> Bool {
  every course: Course {
    if course.page == 0
        and could_take_course(pages, story, rank, course, laid, keeps_headlines_apart) {
      any placed in blocks_at(laid, 0) { placed.story <= rank }
    }
  }
}

// A page's first block could start no higher, with any cut whose rest could land among the more
// important stories. If it's a continuation, the jump is taken as it stands.
pub spec fn is_led_from_the_top(
  pages: [Page],
  stories: [Story],
  page: Int,
  laid: [EditionPage],
  keeps_headlines_apart: Bool,
) -> Bool {
  if not (0 <= page < pages.size) { return false }
  lead = blocks_at(laid, page).first() else return true
  story = stories.get(lead.story) else return false
  if lead.continued_from is not none {
    return lands_no_higher(pages[page], story, lead.first_paragraph, lead.block.row)
  }

  every course: Course {
    if course.page == page
        and could_take_course(pages, story, lead.story, course, laid, keeps_headlines_apart) {
      course.spot.block.row >= lead.block.row
    }
  }
}

pub spec fn lands_no_higher(page: Page, story: Story, first: Int, row: Int) -> Bool {
  every spot: Spot {
    if could_land_alone(page, story, first, spot) { spot.block.row >= row }
  }
}
