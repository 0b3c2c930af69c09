// The shapes that a story can take on each side of a jump, and where a continuation's parts go.
part of shape

// Returns each shape that's no larger than the page and runs just this many paragraphs before a
// jump. `shapes_of` leaves out one that's as deep as a longer one, but that may end in a trim.
pub fn openings_of(story: Story, paragraphs: Int, page: Page) -> List<Shape> {
  proved require is_valid_story(story)
    and story.may_stop_after(paragraphs)
    and needs_jump_line(story, paragraphs)
  claim every shape in result { shape.suits(story) and shape.paragraphs == paragraphs }
  claim every setting: Setting {
    if setting.paragraphs == paragraphs { stand_for(result, story, page, setting) }
  }

  frames = frames_of(story, page)
  var shapes = List<Shape>()
  shapes.reserve(frames.size)
  for at, frame in frames {
    invariant every setting: Setting {
      if setting.paragraphs == paragraphs and (any done in frames[..at] { done.matches(setting) }) {
        stand_for(shapes, story, page, setting)
      }
    }

    // The last line says where it's continued.
    lines = story.spans[frame.span].paragraph_lines[..paragraphs].sum() + 1
    proof start_fits(story, frame, paragraphs)
    if frame.measure(paragraphs, lines, page) is some(shape) { shapes.push(shape) }
  }

  shapes
}

// Returns each shape that's no larger than the page and finishes the story from paragraph `first`.
// Its `paragraphs` include those before the jump. Of two that are as deep, only the longer is kept.
pub fn continuations_of(story: Story, first: Int, page: Page) -> List<Shape> {
  proved require is_valid_story(story) and has_valid_jump_headlines(story)
  proved require 0 <= first < story.paragraph_count()
  claim every shape in result { shape.continues(story, first) }
  claim every setting: Setting { stand_for_rest(result, story, first, page, setting) }

  var shapes = List<Shape>()
  for index, span in story.spans {
    if span.columns <= page.columns { shapes.append(rest_depths_of(story, index, first, page)) }
  }

  shapes
}

fn rest_depths_of(story: Story, index: Int, first: Int, page: Page) -> List<Shape> {
  proved require is_valid_story(story) and has_valid_jump_headlines(story)
  proved require 0 <= first < story.paragraph_count() and 0 <= index < story.spans.size
  claim every shape in result { shape.continues(story, first) }
  claim every setting: Setting {
    if setting.span == index { stand_for_rest(result, story, first, page, setting) }
  }

  span = story.spans[index]
  frame = Frame {
    ..Frame(story, index, none),
    headline_rows: span.jump_headline_rows else span.headline_rows,
  }

  // The first line says where it's continued from.
  var shapes = List<Shape>(), lines = 1
  for last in first..story.paragraph_count() {
    invariant lines == 1 + span.paragraph_lines[first..last].sum() and lines >= 1
    invariant every fewer: Setting {
      if fewer.span == index and fewer.paragraphs <= last {
        stand_for_rest(shapes, story, first, page, fewer)
      }
    }

    lines += span.paragraph_lines[last]

    // More paragraphs never take fewer rows, so stopping at the page's depth misses nothing.
    prove every more in last + 1..=span.paragraph_lines.size {
      every depth in 0..=page.rows {
        if rest_fits_in(story, index, first, more, depth) { frame.has_room_for(lines, depth) }
      }
    } by {
      prove lines <= 1 + span.paragraph_lines[first..more].sum()
    }

    shape = frame.measure(last + 1, lines, page) else break
    if not story.is_continued_after(last + 1) { add_longer(edit shapes, shape) }
  }

  shapes
}

// Lays out a continuation inside a block that has the shape's size. The result's `jump_line` is the
// "continued from" line.
pub fn typeset_rest(story: Story, rank: Int, first: Int, shape: Shape, block: Rect) -> Placement {
  proved require is_valid_story(story) and shape.continues(story, first)
  proved require block.columns == shape.columns and block.rows == shape.rows
  claim is_rest_typeset(story, result, first, shape.paragraphs)
  claim result.story == rank and result.block == block and result.jump_line is not none
  claim result.headline == Rect { ..block, rows: shape.headline_rows }

  span = story.spans[shape.span]
  lines = 1 + span.paragraph_lines[first..shape.paragraphs].sum()
  headline = Rect { ..block, rows: shape.headline_rows }
  flowed = flow(Body(span, none), lines, block.column, headline.bottom(), span.text_width)
  Placement {
    story: rank,
    span: shape.span,
    block,
    headline,
    picture: none,
    text_columns: without_first_line(flowed),
    jump_line: Rect { ..flowed[0].rect, rows: 1 },
  }
}

fn without_first_line(text_columns: [TextColumn]) -> List<TextColumn> {
  spec lines = text_columns.sum(text => text.rect.rows)
  proved require text_columns.size > 0
    and holds_lines(text_columns, text_columns.sum(text => text.rect.rows))
  proved require every text in text_columns { text.rect.rows >= 1 }
  claim holds_lines(result, lines - 1) and result.size <= text_columns.size
  claim every text in result {
    share_no_cell(text.rect, Rect { ..text_columns[0].rect, rows: 1 })
      and any whole in text_columns { is_run_of(text.rect, whole.rect) }
  }

  top = text_columns[0].rect
  var rest = List<TextColumn>()
  if top.rows > 1 {
    rest.push(TextColumn {
      rect: Rect { ..top, row: top.row + 1, rows: top.rows - 1 },
      first_line: 0,
    })
  }

  for at in 1..text_columns.size {
    invariant every text in rest {
      share_no_cell(text.rect, Rect { ..top, rows: 1 })
        and any whole in text_columns[..at] { is_run_of(text.rect, whole.rect) }
    }

    rest.push(TextColumn { ..text_columns[at], first_line: text_columns[at].first_line - 1 })
  }

  rest
}
