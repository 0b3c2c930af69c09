// Everywhere that a story could run on one page. Rules 2, 6 and 8 are all stated over these spots.
import ../page { Page }
import ../rect { Rect }
import ../shape { Placement }
import ../story { Story }
import ./cells { is_in_free_space, never_side_by_side, share_no_cell }
import ./depth { Setting, fits_in }

// Any block, and any way to run a story in it, whether or not the search would think of them.
pub data Spot { setting: Setting, block: Rect }

// Whether the story could run in a spot, clear of the notices and the others and their headlines.
pub spec fn could_run_among(
  page: Page,
  story: Story,
  spot: Spot,
  others: [Placement],
  keeps_headlines_apart: Bool,
) -> Bool {
  could_run_alone(page, story, spot) and every placed in others {
    headline = Rect { ..spot.block, rows: story.spans[spot.setting.span].headline_rows }
    share_no_cell(placed.block, spot.block)
      and if keeps_headlines_apart { never_side_by_side(placed.headline, headline) }
  }
}

pub spec fn has_a_spot(page: Page, story: Story) -> Bool {
  any spot: Spot { could_run_alone(page, story, spot) }
}

pub spec fn could_run_alone(page: Page, story: Story, spot: Spot) -> Bool {
  fits_in(story, spot.setting, spot.block.rows)
    and spot.block.columns == story.spans[spot.setting.span].columns
    and is_in_free_space(page, spot.block)
}
