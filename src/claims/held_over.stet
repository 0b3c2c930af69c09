// Rule 6 on one page: when a story may be held over.
import ../layout { HeldOver }
import ../page { Page }
import ../shape { Placement }
import ../story { Story }
import ./spots { Spot, could_run_among, has_a_spot }

// The story could run nowhere, and its reason is the right one. Only the more important stories
// count as being in the way.
pub spec fn is_rightly_held(
  page: Page,
  story: Story,
  held: HeldOver,
  placements: [Placement],
  keeps_headlines_apart: Bool,
) -> Bool {
  ahead = placements.filter(placed => placed.story < held.story)
  (every spot: Spot {
    not could_run(page, story, spot, ahead, keeps_headlines_apart)
  })
    and match held.reason {
      :too_large => not has_a_spot(page, story)
      :no_room => has_a_spot(page, story)
    }
}

// Whether the story could run in a spot along with those ahead of it, and break no rule. The first
// of those is the lead.
pub spec fn could_run(
  page: Page,
  story: Story,
  spot: Spot,
  ahead: [Placement],
  keeps_headlines_apart: Bool,
) -> Bool {
  (ahead.size == 0 or spot.block.row >= ahead[0].block.row)
    and could_run_among(page, story, spot, ahead, keeps_headlines_apart)
}
