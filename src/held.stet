// Which story has to lead, and when one may be held over or cut. Like the words in rules.stet,
// these call none of the code that they judge.
import ./layout { HeldOver }
import ./page { Page }
import ./rect { Rect }
import ./room { Setting, fits_in }
import ./rules { is_in_free_space, never_side_by_side, share_no_cell }
import ./shape { Placement }
import ./story { Story }

// Any block, and any way to run a story in it, whether or not the search would think of them.
pub data Spot { setting: Setting, block: Rect }

// No story that fits among the notices outranks the first that's placed, which fits nowhere higher,
// and no other starts above it. The page is empty only if no story fits.
pub spec fn is_rightly_led(page: Page, stories: [Story], placements: [Placement]) -> Bool {
  lead = placements.first() else return every story in stories { not has_a_spot(page, story) }
  0 <= lead.story < stories.size
    and (every story in stories[..lead.story] { not has_a_spot(page, story) })
    and fits_no_higher(page, stories[lead.story], lead.block.row)
    and every placed in placements { placed.block.row >= lead.block.row }
}

pub spec fn fits_no_higher(page: Page, story: Story, row: Int) -> Bool {
  every spot: Spot {
    if could_run_alone(page, story, spot) { spot.block.row >= row }
  }
}

// The story could run nowhere, and its reason is the right one. Only the more important stories
// count as being in the way.
pub spec fn is_rightly_held(
  page: Page,
  story: Story,
  held: HeldOver,
  placements: [Placement],
  keeps_headlines_apart: Bool,
) -> Bool {
  ahead = placements.filter(placed => placed.story < held.story)
  (every spot: Spot {
    not could_run(page, story, spot, ahead, keeps_headlines_apart)
  })
    and match held.reason {
      :too_large => not has_a_spot(page, story)
      :no_room => has_a_spot(page, story)
    }
}

// With the picture that it has, the story could run no more than its `paragraphs` in any spot,
// while the other blocks stay put. The lead may not leave its row.
pub spec fn is_rightly_cut(
  page: Page,
  story: Story,
  placed: Placement,
  paragraphs: Int,
  placements: [Placement],
  keeps_headlines_apart: Bool,
) -> Bool {
  lead = placements.first() else return false
  others = placements.filter(other => other.story != placed.story)
  every spot: Spot {
    if spot.setting.picture == placed.picture?.option
        and spot.setting.paragraphs > paragraphs
        and spot.block.row >= lead.block.row
        and (placed.story != lead.story or spot.block.row == lead.block.row) {
      not could_run_among(page, story, spot, others, keeps_headlines_apart)
    }
  }
}

// At the span and with the picture that it has, the story has no room for any number of paragraphs
// beyond its `paragraphs`, even if everything below it moves down as far as it grows.
pub spec fn is_as_long_as_it_can_be(
  page: Page,
  story: Story,
  placed: Placement,
  paragraphs: Int,
  placements: [Placement],
  keeps_headlines_apart: Bool,
) -> Bool {
  every more: Int {
    every rows: Int {
      setting = Setting { span: placed.span, picture: placed.picture?.option, paragraphs: more }
      if more > paragraphs
          and rows >= 1
          and fits_in(story, setting, rows)
          and not fits_in(story, setting, rows - 1) {
        not could_grow(page, placed, rows, placements, keeps_headlines_apart)
      }
    }
  }
}

// Whether a block could be this deep and break no rule, once those below it have made way.
pub spec fn could_grow(
  page: Page,
  placed: Placement,
  rows: Int,
  placements: [Placement],
  keeps_headlines_apart: Bool,
) -> Bool {
  every one in placements {
    block = once_grown(one.block, placed.block, rows)
    is_in_free_space(page, block) and every other in placements {
      other_block = once_grown(other.block, placed.block, rows)
      if other.story != one.story {
        share_no_cell(other_block, block)
          and if keeps_headlines_apart {
            never_side_by_side(
              Rect { ..other_block, rows: other.headline.rows },
              Rect { ..block, rows: one.headline.rows },
            )
          }
      }
    }
  }
}

// Where a block is once the `growing` one is this deep.
pub spec fn once_grown(block: Rect, growing: Rect, rows: Int) -> Rect {
  if block == growing { return Rect { ..block, rows } }
  if block.row < growing.row + growing.rows { return block }

  // No page has a row that an Int can't count.
  Rect { ..block, row: Int.of(block.row + rows - growing.rows) else -1 }
}

// Whether the story could run in a spot along with those ahead of it, and break no rule. The first
// of those is the lead.
pub spec fn could_run(
  page: Page,
  story: Story,
  spot: Spot,
  ahead: [Placement],
  keeps_headlines_apart: Bool,
) -> Bool {
  (ahead.size == 0 or spot.block.row >= ahead[0].block.row)
    and could_run_among(page, story, spot, ahead, keeps_headlines_apart)
}

// Whether the story could run in a spot, clear of the notices and the others and their headlines.
pub spec fn could_run_among(
  page: Page,
  story: Story,
  spot: Spot,
  others: [Placement],
  keeps_headlines_apart: Bool,
) -> Bool {
  could_run_alone(page, story, spot) and every placed in others {
    headline = Rect { ..spot.block, rows: story.spans[spot.setting.span].headline_rows }
    share_no_cell(placed.block, spot.block)
      and if keeps_headlines_apart { never_side_by_side(placed.headline, headline) }
  }
}

pub spec fn has_a_spot(page: Page, story: Story) -> Bool {
  any spot: Spot { could_run_alone(page, story, spot) }
}

pub spec fn could_run_alone(page: Page, story: Story, spot: Spot) -> Bool {
  fits_in(story, spot.setting, spot.block.rows)
    and spot.block.columns == story.spans[spot.setting.span].columns
    and is_in_free_space(page, spot.block)
}
