// Why a shape is exactly as deep as its story needs, and its text columns stay in their room.
part of shape

pub spec fn Shape.setting(self) -> Setting {
  Setting { span: @span, picture: @picture, paragraphs: @paragraphs }
}

// Whether this is a way to run the story, with enough rows and none to spare.
pub spec fn Shape.suits(self, story: Story) -> Bool {
  fits_in(story, @setting(), @rows)
    and not fits_in(story, @setting(), @rows - 1)
    and @columns == story.spans[@span].columns
    and @headline_rows == story.spans[@span].headline_rows
}

// For any block on the page that has room for the story run this way, one of the shapes runs as
// much, and is as wide and no deeper.
pub spec fn stand_for(shapes: [Shape], story: Story, page: Page, setting: Setting) -> Bool {
  every rows in 0..=page.rows {
    if fits_in(story, setting, rows) and story.spans[setting.span].columns <= page.columns {
      any shape in shapes { shape.stands_for(setting) and shape.rows <= rows }
    }
  }
}

pub spec fn Shape.stands_for(self, setting: Setting) -> Bool {
  @span == setting.span and @picture == setting.picture and @paragraphs >= setting.paragraphs
}

// Whether this is a way to continue the story at paragraph `first`, with no row to spare.
pub spec fn Shape.continues(self, story: Story, first: Int) -> Bool {
  rest_fits_in(story, @span, first, @paragraphs, @rows)
    and not rest_fits_in(story, @span, first, @paragraphs, @rows - 1)
    and @picture is none
    and @columns == story.spans[@span].columns
    and @headline_rows
      == (story.spans[@span].jump_headline_rows else story.spans[@span].headline_rows)
}

// For any block on the page that has room for the story continued this way, one of the shapes is as
// wide and no deeper.
pub spec fn stand_for_rest(
  shapes: [Shape],
  story: Story,
  first: Int,
  page: Page,
  setting: Setting,
) -> Bool {
  every rows in 0..=page.rows {
    if rest_fits_in(story, setting.span, first, setting.paragraphs, rows)
        and story.spans[setting.span].columns <= page.columns {
      any shape in shapes { shape.span == setting.span and shape.rows <= rows }
    }
  }
}

// The frame has the width of one of the story's spans, and its body has that of its picture.
spec fn Frame.is_of(self, story: Story) -> Bool {
  span = story.spans.get(@span) else return false
  @columns == span.columns and @body.is_for(span, picture_size(story, @picture))
}

// The story's editor allowed it to start in this frame.
spec fn Frame.may_start(self, story: Story) -> Bool {
  span = story.spans.get(@span) else return false
  @is_of(story) and @headline_rows == span.headline_rows and is_allowed(story, Setting {
    span: @span,
    picture: @picture,
    paragraphs: span.paragraph_lines.size,
  })
}

spec fn Frame.matches(self, setting: Setting) -> Bool {
  @span == setting.span and @picture == setting.picture
}

spec fn have_frame_for(frames: [Frame], story: Story, page: Page, setting: Setting) -> Bool {
  if is_allowed(story, setting) and story.spans[setting.span].columns <= page.columns {
    any frame in frames { frame.matches(setting) }
  }
}

// Whether a block this deep has room for the headline, the picture and this many lines.
spec fn Frame.has_room_for(self, lines: Int, rows: Int) -> Bool {
  rows >= @headline_rows + @body.picture_rows and @body.holds(lines, rows - @headline_rows)
}

// A story fits in just those blocks where its frame has room for its lines.
proof fn start_fits(story: Story, frame: Frame, paragraphs: Int) {
  require frame.may_start(story)

  spec setting = Setting { span: frame.span, picture: frame.picture, paragraphs }
  claim every rows: Int {
    fits_in(story, setting, rows)
      == (is_allowed(story, setting)
        and frame.has_room_for(lines_to_set(story, story.spans[frame.span], paragraphs), rows))
  }
}

spec fn Body.is_for(self, span: Span, picture: Picture) -> Bool {
  span.text_width >= 1
    and @text_columns == span.columns / span.text_width
    and @first_covered == (span.columns - picture.columns) / span.text_width
    and @picture_rows == picture.rows
}

// Whether `rows` is the fewest that hold this many lines.
spec fn Body.needs(self, lines: Int, rows: Int) -> Bool {
  rows >= 1 and @holds(lines, rows) and not @holds(lines, rows - 1)
}

// Whether this many lines fit in the top `rows` of the body.
spec fn Body.holds(self, lines: Int, rows: Int) -> Bool {
  if rows <= @picture_rows {
    lines <= @first_covered * rows
  } else {
    lines <= @first_covered * @picture_rows + @text_columns * (rows - @picture_rows)
  }
}

// Whether a rectangle is as wide as a text column, and is in the body's top `rows` but not where
// the picture is.
spec fn Body.has_room_at(
  self,
  rect: Rect,
  left: Int,
  top: Int,
  rows: Int,
  text_width: Int,
) -> Bool {
  rect.columns == text_width
    and left <= rect.column
    and rect.column + text_width <= left + @text_columns * text_width
    and top <= rect.row < rect.row + rect.rows <= top + rows
    and (rect.column + text_width <= left + @first_covered * text_width
      or rect.row >= top + @picture_rows)
}

// Whether a rectangle is one or more of a text column's rows.
spec fn is_run_of(part: Rect, whole: Rect) -> Bool {
  part.column == whole.column
    and part.columns == whole.columns
    and whole.row <= part.row < part.row + part.rows <= whole.row + whole.rows
}

// A story fits in any block that's as deep as its headline, and the deeper of its text and picture.
proof fn fits_from(story: Story, setting: Setting, body: Body, text_rows: Int, rows: Int) {
  require is_allowed(story, setting)
  require body.is_for(story.spans[setting.span], picture_size(story, setting.picture))
  require body.needs(lines_to_set(story, story.spans[setting.span], setting.paragraphs), text_rows)
  claim fits_in(story, setting, rows)
    == (rows >= story.spans[setting.span].headline_rows + max(text_rows, body.picture_rows))
}

// A jump line is never longer than the paragraph that would take its place.
proof fn more_lines(story: Story, span: Span, fewer: Int, more: Int) {
  require is_valid_span(span)
  claim if 0 <= fewer <= more <= span.paragraph_lines.size {
    lines_to_set(story, span, fewer) <= lines_to_set(story, span, more)
  }
}
