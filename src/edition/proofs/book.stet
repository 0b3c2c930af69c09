// Why a story's ways are all that a search has to try.
part of book

pub spec fn Way.suits(self, story: Story) -> Bool {
  (every shape in @starts {
    shape.suits(story) and needs_jump_line(story, shape.paragraphs) == (@jump_after is not none)
  })
    and if @jump_after is some(kept) {
      (every shape in @starts { shape.paragraphs == kept })
        and every shape in @rests { shape.continues(story, kept) }
    } else {
      @rests.size == 0
    }
}

// The first way has no jump, and every other has one.
spec fn start_unbroken(ways: [Way]) -> Bool {
  ways.size > 0 and every at, way in ways { (way.jump_after is none) == (at == 0) }
}

// Whether the way has a shape to go inside each of a course's blocks.
pub spec fn Way.stands_for(self, story: Story, course: Course) -> Bool {
  first = course.spot.setting.paragraphs
  go_inside(@starts, course.spot)
    and if needs_jump_line(story, first) {
      @jump_after == first and go_inside(@rests, course.landing)
    } else {
      @jump_after is none
    }
}

pub spec fn Way.has_every_landing(self, story: Story, page: Page) -> Bool {
  first = @jump_after else return true
  every spot: Spot {
    if could_land_alone(page, story, first, spot) { go_inside(@rests, spot) }
  }
}

spec fn Way.has_every_rest(self, story: Story, page: Page) -> Bool {
  first = @jump_after else return true
  every setting: Setting { stand_for_rest(@rests, story, first, page, setting) }
}

proof fn smaller_page_is_covered(way: Way, story: Story, largest: Page, page: Page) {
  require way.has_every_rest(story, largest)
    and page.columns <= largest.columns
    and page.rows <= largest.rows
  claim way.has_every_landing(story, page)
}

pub spec fn go_inside(shapes: [Shape], spot: Spot) -> Bool {
  any shape in shapes {
    shape.span == spot.setting.span and shape.rows <= spot.block.rows
  }
}

// Whether a course's blocks have room for the story, and are no larger than a page.
spec fn is_sized_for(story: Story, course: Course, page: Page) -> Bool {
  Course { spot, landing, .. } = course
  fits_in(story, spot.setting, spot.block.rows)
    and 0 <= spot.block.rows <= page.rows
    and story.spans[spot.setting.span].columns <= page.columns
    and if needs_jump_line(story, spot.setting.paragraphs) {
      rest_fits_in(
        story, landing.setting.span, spot.setting.paragraphs, landing.setting.paragraphs,
        landing.block.rows,
      )
        and 0 <= landing.block.rows <= page.rows
        and story.spans[landing.setting.span].columns <= page.columns
    }
}
