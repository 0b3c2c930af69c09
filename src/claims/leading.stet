// Rule 2 on one page: which story has to lead, and from what row.
import ../page { Page }
import ../shape { Placement }
import ../story { Story }
import ./spots { Spot, could_run_alone, has_a_spot }

// No story that fits among the notices outranks the first that's placed, which fits nowhere higher,
// and no other starts above it. The page is empty only if no story fits.
pub spec fn is_rightly_led(page: Page, stories: [Story], placements: [Placement]) -> Bool {
  lead = placements.first() else return every story in stories { not has_a_spot(page, story) }
  0 <= lead.story < stories.size
    and (every story in stories[..lead.story] { not has_a_spot(page, story) })
    and fits_no_higher(page, stories[lead.story], lead.block.row)
    and every placed in placements { placed.block.row >= lead.block.row }
}

pub spec fn fits_no_higher(page: Page, story: Story, row: Int) -> Bool {
  every spot: Spot {
    if could_run_alone(page, story, spot) { spot.block.row >= row }
  }
}
