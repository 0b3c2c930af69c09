// Rule 8 on one page: when a story may be left cut.
import ../page { Page }
import ../rect { Rect }
import ../shape { Placement }
import ../story { Story }
import ./cells { is_in_free_space, never_side_by_side, share_no_cell }
import ./depth { Setting, fits_in }
import ./spots { Spot, could_run_among }

// With the picture that it has, the story could run no more than its `paragraphs` in any spot,
// while the other blocks stay put. The lead may not leave its row.
pub spec fn is_rightly_cut(
  page: Page,
  story: Story,
  placed: Placement,
  paragraphs: Int,
  placements: [Placement],
  keeps_headlines_apart: Bool,
) -> Bool {
  lead = placements.first() else return false
  others = placements.filter(other => other.story != placed.story)
  every spot: Spot {
    if spot.setting.picture == placed.picture?.option
        and spot.setting.paragraphs > paragraphs
        and spot.block.row >= lead.block.row
        and (placed.story != lead.story or spot.block.row == lead.block.row) {
      not could_run_among(page, story, spot, others, keeps_headlines_apart)
    }
  }
}

// At the span and with the picture that it has, the story has no room for any number of paragraphs
// beyond its `paragraphs`, even if everything below it moves down as far as it grows.
pub spec fn is_as_long_as_it_can_be(
  page: Page,
  story: Story,
  placed: Placement,
  paragraphs: Int,
  placements: [Placement],
  keeps_headlines_apart: Bool,
) -> Bool {
  every more: Int {
    every rows: Int {
      setting = Setting { span: placed.span, picture: placed.picture?.option, paragraphs: more }
      if more > paragraphs
          and rows >= 1
          and fits_in(story, setting, rows)
          and not fits_in(story, setting, rows - 1) {
        not could_grow(page, placed, rows, placements, keeps_headlines_apart)
      }
    }
  }
}

// Whether a block could be this deep and break no rule, once those below it have made way.
pub spec fn could_grow(
  page: Page,
  placed: Placement,
  rows: Int,
  placements: [Placement],
  keeps_headlines_apart: Bool,
) -> Bool {
  every one in placements {
    block = once_grown(one.block, placed.block, rows)
    is_in_free_space(page, block) and every other in placements {
      other_block = once_grown(other.block, placed.block, rows)
      if other.story != one.story {
        share_no_cell(other_block, block)
          and if keeps_headlines_apart {
            never_side_by_side(
              Rect { ..other_block, rows: other.headline.rows },
              Rect { ..block, rows: one.headline.rows },
            )
          }
      }
    }
  }
}

// Where a block is once the `growing` one is this deep.
pub spec fn once_grown(block: Rect, growing: Rect, rows: Int) -> Rect {
  if block == growing { return Rect { ..block, rows } }
  if block.row < growing.row + growing.rows { return block }

  // No page has a row that an Int can't count.
  Rect { ..block, row: Int.of(block.row + rows - growing.rows) else -1 }
}
