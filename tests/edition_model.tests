// A slow, plain model of where stories may go in an edition. It's written from the rules, and calls
// none of the package's code.
import pagefit { Page, Picture, Span, Story }
import ./model { Spot, is_clear, spots_with }

pub data Model { pages: [Page], stories: [Story], allows_side_by_side: Bool = false }

// One block, which runs a story's paragraphs from `first` up to `end`.
pub data Part {
  story: Int,
  page: Int,
  span: Int,
  spot: Spot,
  picture: Picture?,
  first: Int,
  end: Int,
}

pub fn Model.length(self, story: Int) -> Int { @stories[story].spans[0].paragraph_lines.size }

pub fn Model.jumps(self, part: Part) -> Bool {
  @length(part.story) - part.end > @stories[part.story].optional_paragraphs
}

// A continuation as a story of its own, with the "continued from" line in its first paragraph.
pub fn rest_of(story: Story, first: Int) -> Story {
  spans = story.spans.map(span => Span {
    ..span,
    headline_rows: span.jump_headline_rows else span.headline_rows,
    paragraph_lines: [span.paragraph_lines[first] + 1] + span.paragraph_lines[first + 1..],
  })

  Story { spans, optional_paragraphs: story.optional_paragraphs }
}

// Returns every block that a story could start with on a page, clear of the notices and the others.
pub fn Model.starts(self, others: [Part], story: Int, page: Int) -> List<Part> {
  if @stories[story].start_page is some(tie) and tie != page { return [] }
  var pictures: List<Picture?> = [none], all = List<Part>()
  for picture in @stories[story].pictures { pictures.push(picture) }
  for picture in pictures {
    for end in 1..=@length(story) {
      for (span, spot) in spots_by_span(@pages[page], @stories[story], picture, end) {
        all.push(Part { story, page, span, spot, picture, first: 0, end })
      }
    }
  }

  all.filter(part => @has_room(others, part))
}

// The same for its continuation.
pub fn Model.rests(self, others: [Part], story: Int, page: Int, first: Int) -> List<Part> {
  rest = rest_of(@stories[story], first)
  var all = List<Part>()
  for end in first + 1..=@length(story) {
    for (span, spot) in spots_by_span(@pages[page], rest, none, end - first) {
      all.push(Part { story, page, span, spot, picture: none, first, end })
    }
  }

  all.filter(part => @has_room(others, part))
}

fn spots_by_span(
  page: Page,
  story: Story,
  picture: Picture?,
  paragraphs: Int,
) -> List<(Int, Spot)> {
  var all = List<(Int, Spot)>()
  for index, span in story.spans {
    for spot in spots_with(page, Story { ..story, spans: [span] }, picture, paragraphs) {
      all.push((index, spot))
    }
  }

  all
}

pub fn Model.all_have_room(self, parts: [Part]) -> Bool {
  for index, part in parts {
    if not @has_room(parts[..index], part) { return false }
  }

  true
}

// Rules 1 and 5.
pub fn Model.has_room(self, others: [Part], part: Part) -> Bool {
  spots = others.filter(other => other.page == part.page).map(other => other.spot)
  is_clear(@pages[part.page], spots, part.spot, @allows_side_by_side)
}

// Returns every way to add a story to the others with no block above a more important lead. Each is
// a start, and then its continuation if it has one.
pub fn Model.runs(self, others: [Part], story: Int) -> List<List<Part>> {
  var starts = List<Part>(), rests = List<Part>(), all = List<List<Part>>()
  for page in 0..@pages.size {
    for first in Set.of(starts.filter(start => @jumps(start)).map(start => start.end)) {
      rests += @rests(others, story, page, first).filter(part => not is_above_lead(others, part))
    }

    starts += @starts(others, story, page).filter(part => not is_above_lead(others, part))
  }

  for start in starts {
    if not @jumps(start) { all.push([start]) }
    for rest in rests {
      if rest.page > start.page and rest.first == start.end { all.push([start, rest]) }
    }
  }

  all
}

fn is_above_lead(others: [Part], part: Part) -> Bool {
  on_page = others.filter(other => other.page == part.page)
  lead = on_page.min_by(other => other.story) else return false
  lead.story < part.story and part.spot.block.row < lead.spot.block.row
}

// A cut counts only if the rest could land among the more important stories.
fn Model.counts(self, ahead: [Part], start: Part) -> Bool {
  if not @jumps(start) { return true }
  for page in start.page + 1..@pages.size {
    if @rests(ahead, start.story, page, start.end).any(rest => not is_above_lead(ahead, rest)) {
      return true
    }
  }

  false
}

// Whether one story's blocks keep rule 2, given those of the more important stories.
pub fn Model.is_rightly_placed(self, ahead: [Part], own: [Part]) -> Bool {
  story = own[0].story
  if not (ahead + own).any(part => part.page == 0)
      and @starts([], story, 0).any(start => @counts(ahead, start)) {
    return false
  }

  own.all(part => {
    if ahead.any(other => other.page == part.page) { return not is_above_lead(ahead, part) }
    rivals = if part.first == 0 {
      @starts([], story, part.page)
    } else {
      @rests([], story, part.page, part.first)
    }

    not rivals.any(rival => rival.spot.block.row < part.spot.block.row and @counts(ahead, rival))
  })
}

pub fn Model.keeps_rule_2(self, parts: [Part]) -> Bool {
  Set.of(parts.map(part => part.story)).all(story => {
    @is_rightly_placed(
      parts.filter(part => part.story < story),
      parts.filter(part => part.story == story),
    )
  })
}
