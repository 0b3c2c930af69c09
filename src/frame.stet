// How deep a block has to be. Every shape is measured here, on either side of a jump or with none.
part of shape

// All of a block but its text. `span` and `picture` are positions in the story's lists.
data Frame {
  span: Int,
  picture: Int?,
  columns: Int,
  text_width: Int,
  headline_rows: Int,
  picture_cells: Int,
  body: Body,
}

fn Frame.new(story: Story, index: Int, option: Int?) -> Frame {
  proved require is_valid_story(story) and 0 <= index < story.spans.size
  proved require if option is some(at) {
    0 <= at < story.pictures.size and story.pictures[at].columns <= story.spans[index].columns
  }

  claim result.span == index and result.picture == option and result.is_of(story)
  claim result.headline_rows == story.spans[index].headline_rows

  span = story.spans[index]
  picture = option.map(at => story.pictures[at])
  Frame {
    span: index,
    picture: option,
    columns: span.columns,
    text_width: span.text_width,
    headline_rows: span.headline_rows,
    picture_cells: picture.map(size => size.columns * size.rows) else 0,
    body: Body(span, picture),
  }
}

// Returns each frame that a story may start in on a page. At each span, those with a picture are
// first.
fn frames_of(story: Story, page: Page) -> List<Frame> {
  proved require is_valid_story(story)
  claim every frame in result { frame.may_start(story) }
  claim every setting: Setting { have_frame_for(result, story, page, setting) }

  var frames = List<Frame>()
  frames.reserve(story.spans.size)
  for index, span in story.spans {
    if span.columns > page.columns { continue }
    for option, picture in story.pictures {
      invariant every setting: Setting {
        if setting.span < index
            or (setting.span == index and setting.picture is some(at) and at < option) {
          have_frame_for(frames, story, page, setting)
        }
      }

      if picture.columns <= span.columns { frames.push(Frame(story, index, option)) }
    }

    if not story.needs_picture { frames.push(Frame(story, index, none)) }
  }

  frames
}

// Returns the shape that sets this many lines, counting any jump line, or none if it's deeper than
// the page.
inline fn Frame.measure(self, paragraphs: Int, lines: Int, page: Page) -> Shape? {
  proved require lines >= 1
  claim if result is some(shape) {
    shape.setting() == (Setting { span: @span, picture: @picture, paragraphs })
      and shape.columns == @columns
      and shape.headline_rows == @headline_rows
  }

  claim every rows: Int {
    if result is some(shape) {
      @has_room_for(lines, rows) == (rows >= shape.rows)
    } else {
      rows > page.rows or not @has_room_for(lines, rows)
    }
  }

  rows = @headline_rows + max(@body.rows_for(lines), @body.picture_rows)

  // This comes first, since a block that's off the page may have more cells than an Int can count.
  if rows > page.rows { return none }
  Shape {
    span: @span,
    picture: @picture,
    paragraphs,
    columns: @columns,
    rows,
    headline_rows: @headline_rows,
    inked_cells: @headline_rows * @columns + @picture_cells + lines * @text_width,
  }
}

// Adds a frame's next shape. Of two that are as deep, only the longer is worth having.
inline fn add_longer(edit shapes: List<Shape>, shape: Shape) {
  if shapes.last()?.rows == shape.rows { _ = shapes.pop() }
  shapes.push(shape)
}

// The part of a block below its headline. The picture takes the top `picture_rows` of each text
// column from `first_covered` on.
type Body { text_columns: Int, first_covered: Int, picture_rows: Int }
  claim 0 <= @first_covered <= @text_columns and @text_columns >= 1 and @picture_rows >= 0

fn Body.new(span: Span, picture: Picture?) -> Body {
  proved require is_valid_span(span)
  proved require if picture is some(size) { 1 <= size.columns <= span.columns and size.rows >= 1 }
  claim result.is_for(span, picture else Picture { columns: 0, rows: 0 })

  text_columns = span.columns / span.text_width
  covered = (picture?.columns else 0).ceil_div(span.text_width)
  Body { text_columns, first_covered: text_columns - covered, picture_rows: picture?.rows else 0 }
}

// How many lines fit in the top `rows` of the body.
fn Body.capacity(self, rows: Int) -> Int {
  @first_covered * rows + (@text_columns - @first_covered) * max(rows - @picture_rows, 0)
}

// The fewest rows that hold this many lines.
fn Body.rows_for(self, lines: Int) -> Int {
  proved require lines >= 1
  claim @needs(lines, result)

  beside_picture = @first_covered * @picture_rows
  if lines <= beside_picture { return lines.ceil_div(@first_covered) }
  @picture_rows + (lines - beside_picture).ceil_div(@text_columns)
}
