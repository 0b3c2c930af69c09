// Checks a finished layout against the rules in NOTES.md.
import pagefit { Fate, HoldReason, Layout, Page, Placement, Rect, Story }
import ./helpers { at }
import ./model {
  Spot, can_add, cells, covers, depth, is_clear, is_free, lead_spots, spots, spots_with,
}

pub fn audit(page: Page, stories: [Story], layout: Layout, allows_side_by_side: Bool) {
  expect layout.paragraphs.size == stories.size
  var earlier = List<Spot>(), held = 0
  for rank, story in stories {
    fates = layout.paragraphs[rank]
    expect fates.size == story.spans[0].paragraph_lines.size
    if layout.placements.get(earlier.size) is some(placed) and placed.story == rank {
      if earlier.is_empty() { expect lead_spots(page, story).has(spot_of(placed)) }
      expect can_add(page, earlier, spot_of(placed), allows_side_by_side)
      audit_fates(story, fates)
      audit_inside(story, placed, fates)
      earlier.push(spot_of(placed))
    } else {
      expect fates.all(fate => fate == :held_over) and layout.held_over[held].story == rank
      audit_held(page, story, earlier, layout.held_over[held].reason, allows_side_by_side)
      held += 1
    }
  }

  expect layout.placements.size == earlier.size and layout.held_over.size == held
  audit_holes(page, layout.placements.map(placed => placed.block), layout.holes)
  for placed in layout.placements {
    audit_no_waste(page, stories[placed.story], layout, placed, allows_side_by_side)
    audit_cut_is_needed(page, stories[placed.story], layout, placed, allows_side_by_side)
  }
}

fn spot_of(placed: Placement) -> Spot {
  Spot { block: placed.block, headline_rows: placed.headline.rows }
}

fn audit_fates(story: Story, fates: [Fate]) {
  kept = fates.count(fate => fate == :placed)
  rest = fates[kept..]
  expect kept >= 1
  if rest.size <= story.optional_paragraphs {
    expect rest.all(fate => fate == :trimmed)
  } else {
    expect rest.all(fate => fate == :continued)
    expect story.continue_after is some(fewest) and kept >= fewest
  }
}

// The parts have the sizes that were asked for, stay in the block and don't share a cell.
fn audit_inside(story: Story, placed: Placement, fates: [Fate]) {
  span = story.spans[placed.span]
  kept = fates.count(fate => fate == :placed)
  picture = placed.picture.map(used => story.pictures[used.option])
  expect depth(story, span, picture, kept) == placed.block.rows
  expect placed.headline
    == at(placed.block.column, placed.block.row, span.columns, span.headline_rows)
  expect placed.block.columns == span.columns
  expect (placed.jump_line is not none) == fates.has(:continued)

  var parts: List<Rect> = [placed.headline], lines = 0
  for text in placed.text_columns {
    expect text.first_line == lines and text.rect.columns == span.text_width and text.rect.rows > 0
    lines += text.rect.rows
    parts.push(text.rect)
  }

  expect lines == span.paragraph_lines[..kept].sum()
  if placed.jump_line is some(line) { parts.push(line) }
  if placed.picture is some(used) {
    expect used.rect.columns == picture?.columns and used.rect.rows == picture?.rows
    parts.push(used.rect)
  }

  inked = parts.flat_map(part => cells(part))
  expect Set.of(inked).size == inked.size
  expect inked.all(((column, row)) => covers(placed.block, column, row))
}

fn audit_held(
  page: Page,
  story: Story,
  earlier: [Spot],
  reason: HoldReason,
  allows_side_by_side: Bool,
) {
  possible = spots(page, story)
  expect not possible.any(spot => can_add(page, earlier, spot, allows_side_by_side))
  fits_alone = possible.any(spot => is_clear(page, [], spot, true))
  expect reason == if fits_alone { :no_room } else { :too_large }
}

pub fn audit_holes(page: Page, blocks: [Rect], holes: [Rect]) {
  var left = 0
  for (column, row) in cells(at(0, 0, page.columns, page.rows)) {
    is_left = is_free(page, column, row) and not blocks.any(block => covers(block, column, row))

    expect holes.count(hole => covers(hole, column, row)) == Int(is_left)
    left += Int(is_left)
  }

  expect holes.sum(hole => hole.columns * hole.rows) == left
  expect holes.map(hole => (hole.row, hole.column)).is_sorted()
}

// No block could move straight up as far as the lead's row, or take another paragraph at any span
// and place that rule 2 allows.
fn audit_no_waste(
  page: Page,
  story: Story,
  layout: Layout,
  placed: Placement,
  allows_side_by_side: Bool,
) {
  others = layout.placements.filter(other => other.story != placed.story).map(spot_of)
  spot = spot_of(placed)
  lead = layout.placements[0]
  for row in lead.block.row..placed.block.row {
    higher = Spot { ..spot, block: Rect { ..spot.block, row } }
    expect not is_clear(page, others, higher, allows_side_by_side)
  }

  fates = layout.paragraphs[placed.story]
  picture = placed.picture.map(used => story.pictures[used.option])
  for paragraphs in fates.count(fate => fate == :placed) + 1..=fates.size {
    for longer in spots_with(page, story, picture, paragraphs) {
      if longer.block.row < lead.block.row { continue }
      if placed.story == lead.story and longer.block.row > lead.block.row { continue }
      expect not is_clear(page, others, longer, allows_side_by_side)
    }
  }
}

// A story that's cut couldn't run any number of paragraphs more by moving everything below it down
// to make way.
fn audit_cut_is_needed(
  page: Page,
  story: Story,
  layout: Layout,
  placed: Placement,
  allows_side_by_side: Bool,
) {
  fates = layout.paragraphs[placed.story]
  picture = placed.picture.map(used => story.pictures[used.option])
  kept = fates.count(fate => fate == :placed)
  depths = List.filled_by(
    fates.size - kept,
    more => depth(story, story.spans[placed.span], picture, kept + more + 1),
  )
  foot = placed.block.row + placed.block.rows
  for rows in depths.filter_map(each => each) {
    growth = rows - placed.block.rows

    // Either they all go down as far as it grows, or each goes only as far as it has to.
    for least_drop in [growth, 0] {
      var laid = List<Spot>(), fits = true
      for other in layout.placements.sorted_by(each => each.block.row) {
        var spot = spot_of(other), last_row = other.block.row
        if other.story == placed.story { spot.block.rows = rows }
        if other.block.row >= foot {
          spot.block.row += least_drop
          last_row += growth
        }

        while spot.block.row <= last_row and not is_clear(page, laid, spot, allows_side_by_side) {
          spot.block.row += 1
        }

        fits = spot.block.row <= last_row
        if not fits { break }
        laid.push(spot)
      }

      expect not fits
    }
  }
}
