// A slow, plain model of where stories may go. It's written from the rules, a cell at a time, and
// calls none of the package's code.
import pagefit { Page, Picture, Rect, Span, Story }
import ./helpers { at }

pub data Spot { block: Rect, headline_rows: Int }

pub fn covers(rect: Rect, column: Int, row: Int) -> Bool {
  0 <= column - rect.column < rect.columns and 0 <= row - rect.row < rect.rows
}

pub fn cells(rect: Rect) -> List<(Int, Int)> {
  var all = List<(Int, Int)>()
  for down in 0..rect.rows {
    for across in 0..rect.columns { all.push((rect.column + across, rect.row + down)) }
  }

  all
}

pub fn is_free(page: Page, column: Int, row: Int) -> Bool {
  covers(at(0, 0, page.columns, page.rows), column, row)
    and not page.notices.any(notice => covers(notice, column, row))
}

// Returns the spots that a story could lead from: the highest of those that the notices leave it.
pub fn lead_spots(page: Page, story: Story) -> List<Spot> {
  clear = spots(page, story).filter(spot => is_clear(page, [], spot, true))
  highest = clear.map(spot => spot.block.row).min()
  clear.filter(spot => spot.block.row == highest)
}

// Whether a spot can be added below or beside some others, of which the lead's is first.
pub fn can_add(page: Page, earlier: [Spot], spot: Spot, allows_side_by_side: Bool) -> Bool {
  if earlier.first() is some(lead) and spot.block.row < lead.block.row { return false }
  is_clear(page, earlier, spot, allows_side_by_side)
}

pub fn is_clear(page: Page, others: [Spot], spot: Spot, allows_side_by_side: Bool) -> Bool {
  for (column, row) in cells(spot.block) {
    if not is_free(page, column, row) { return false }
    for other in others {
      if covers(other.block, column, row) { return false }
      if allows_side_by_side or row >= spot.block.row + spot.headline_rows { continue }
      headline = Rect { ..other.block, rows: other.headline_rows }
      if covers(headline, column - 1, row) or covers(headline, column + 1, row) { return false }
    }
  }

  true
}

// Returns how deep a block has to be, or none if the story may not be run that way.
pub fn depth(story: Story, span: Span, picture: Picture?, paragraphs: Int) -> Int? {
  if picture is none and story.needs_picture { return none }
  size = picture else Picture { columns: 0, rows: 0 }
  if size.columns > span.columns { return none }

  var lines = span.paragraph_lines[..paragraphs].sum()
  if span.paragraph_lines.size - paragraphs > story.optional_paragraphs {
    if paragraphs < try story.continue_after { return none }
    lines += 1
  }

  var rows = 0
  while lines > 0 or rows < size.rows {
    for text_column in 1..=span.columns / span.text_width {
      meets_picture = text_column * span.text_width > span.columns - size.columns
      if not (meets_picture and rows < size.rows) { lines -= 1 }
    }

    rows += 1
  }

  span.headline_rows + rows
}

// Returns every block that a story could have on a page without notices.
pub fn spots(page: Page, story: Story) -> List<Spot> {
  var pictures: List<Picture?> = [none], all = List<Spot>()
  for picture in story.pictures { pictures.push(picture) }
  for picture in pictures {
    for paragraphs in 1..=story.spans[0].paragraph_lines.size {
      for spot in spots_with(page, story, picture, paragraphs) { all.push_unique(spot) }
    }
  }

  all
}

// Returns those of them that run just this picture and this many paragraphs.
pub fn spots_with(page: Page, story: Story, picture: Picture?, paragraphs: Int) -> List<Spot> {
  var all = List<Spot>()
  for span in story.spans {
    rows = depth(story, span, picture, paragraphs) else continue
    corners = at(0, 0, page.columns - span.columns + 1, page.rows - rows + 1)
    for (column, row) in cells(corners) {
      all.push(Spot {
        block: at(column, row, span.columns, rows),
        headline_rows: span.headline_rows,
      })
    }
  }

  all
}
