// The shapes that a story can take, and where its parts go inside one.
//
// The headline runs across the top of the block. A picture hangs below it at the right, and the
// text runs in columns from the left, below the picture where it has to.
import ./claims/cells { share_no_cell }
import ./claims/depth {
  Setting, fits_in, is_allowed, lines_to_set, needs_jump_line, picture_size, rest_fits_in,
}
import ./claims/input { has_valid_jump_headlines, is_valid_span, is_valid_story }
import ./claims/typesetting { holds_lines, is_rest_typeset, is_typeset }
import ./page { Page }
import ./rect { Rect }
import ./story { Picture, Span, Story }

part frame, jump, proofs/shape

// One way to run a story. `span` and `picture` are positions in the story's lists.
pub data Shape {
  span: Int,
  picture: Int?,
  paragraphs: Int,
  columns: Int,
  rows: Int,
  headline_rows: Int,
  // The cells that the headline, picture and text cover. The rest of the block is blank.
  inked_cells: Int,
} where columns >= 1 and rows >= 1 and 0 <= headline_rows <= rows

pub fn Shape.area(self) -> Int { @columns * @rows }

// The least of a story that has to run. Any of its pictures will do.
pub data Least { paragraphs: Int = 1, needs_picture: Bool = false }

// What a continuation has to run, for the whole story to run this much. It never has the picture.
pub fn Least.after_jump(self) -> Least { Least { paragraphs: @paragraphs } }

pub fn Shape.runs(self, least: Least) -> Bool {
  @paragraphs >= least.paragraphs and (@picture is not none or not least.needs_picture)
}

// All that this shape runs.
pub fn Shape.as_much(self) -> Least {
  Least { paragraphs: @paragraphs, needs_picture: @picture is not none }
}

// All that this shape runs, and another paragraph.
pub fn Shape.and_more(self) -> Least { Least { ..@as_much(), paragraphs: @paragraphs + 1 } }

// Whether this runs more paragraphs than another, at its span and with its picture.
pub fn Shape.is_longer_than(self, other: Shape) -> Bool {
  @span == other.span and @picture == other.picture and @paragraphs > other.paragraphs
}

pub fn shallowest_at_each_span(shapes: [Shape]) -> List<Shape> {
  var found = shapes.sorted_by(shape => (shape.span, shape.rows))
  found.dedup_by(shape => shape.span)
  found
}

// A story's block and all that's in it. Every rectangle is in the page's coordinates.
pub data Placement {
  // These are positions in the list of stories, and in that story's spans.
  story: Int,
  span: Int,
  block: Rect,
  headline: Rect,
  picture: PlacedPicture?,
  // In reading order. A column that would be empty is left out.
  text_columns: List<TextColumn>,
  // The line for "Continued on page 2", if the story is continued.
  jump_line: Rect?,
}

// `option` is a position in the story's pictures.
pub data PlacedPicture { option: Int, rect: Rect }

// Holds `rect.rows` lines of the story's text, from `first_line` on, counting from 0.
pub data TextColumn { rect: Rect, first_line: Int }

// Returns each shape of the story that's no larger than the page. Of those that differ only in
// their paragraphs and not in their depth, only the one with the most is worth having.
pub fn shapes_of(story: Story, page: Page) -> List<Shape> {
  proved require is_valid_story(story)
  claim every shape in result { shape.suits(story) }
  claim every setting: Setting { stand_for(result, story, page, setting) }

  frames = frames_of(story, page)
  var shapes = List<Shape>()
  for at, frame in frames {
    invariant every setting: Setting {
      if (any done in frames[..at] { done.matches(setting) }) {
        stand_for(shapes, story, page, setting)
      }
    }

    shapes.append(depths_of(story, frame, page))
  }

  shapes
}

// Returns the shapes that have a given frame, from the shallowest.
fn depths_of(story: Story, frame: Frame, page: Page) -> List<Shape> {
  proved require is_valid_story(story) and frame.may_start(story)
  claim every shape in result { shape.suits(story) }
  claim every setting: Setting {
    if frame.matches(setting) { stand_for(result, story, page, setting) }
  }

  span = story.spans[frame.span]
  var shapes = List<Shape>(), text_lines = 0
  for paragraphs in 1..=story.paragraph_count() {
    invariant text_lines == span.paragraph_lines[..paragraphs - 1].sum() and text_lines >= 0
    invariant every fewer: Setting {
      if frame.matches(fewer) and fewer.paragraphs < paragraphs {
        stand_for(shapes, story, page, fewer)
      }
    }

    text_lines += span.paragraph_lines[paragraphs - 1]
    if not story.may_stop_after(paragraphs) { continue }
    lines = text_lines + Int(story.is_continued_after(paragraphs))
    proof start_fits(story, frame, paragraphs)

    // More paragraphs never take fewer rows, so stopping at the page's depth misses nothing.
    prove every more: Setting {
      every depth in 0..=page.rows {
        if frame.matches(more) and more.paragraphs >= paragraphs and fits_in(story, more, depth) {
          frame.has_room_for(lines, depth)
        }
      }
    } by {
      more_lines(story, span, paragraphs, more.paragraphs)
    }

    shape = frame.measure(paragraphs, lines, page) else break
    add_longer(edit shapes, shape)
  }

  shapes
}

// Lays out the story at position `rank` inside a block that has the shape's size.
pub fn typeset(story: Story, rank: Int, shape: Shape, block: Rect) -> Placement {
  proved require is_valid_story(story) and shape.suits(story)
  proved require block.columns == shape.columns and block.rows == shape.rows
  claim is_typeset(story, result, shape.paragraphs)
  claim result.story == rank and result.block == block and result.picture?.option == shape.picture
  claim result.span == shape.span and result.headline == Rect { ..block, rows: shape.headline_rows }

  span = story.spans[shape.span]
  body = Body(span, shape.picture.map(at => story.pictures[at]))
  body_row = block.row + span.headline_rows
  is_continued = story.is_continued_after(shape.paragraphs)
  lines = span.paragraph_lines[..shape.paragraphs].sum() + Int(is_continued)
  proof fits_from(story, shape.setting(), body, body.rows_for(lines), block.rows)
  var text_columns = flow(body, lines, block.column, body_row, span.text_width)
  jump_line = if is_continued { some(take_last_line(edit text_columns)) } else { none }
  picture = shape.picture.map(option => {
    Picture { columns, rows } = story.pictures[option]
    PlacedPicture {
      option,
      rect: Rect { column: block.right() - columns, row: body_row, columns, rows },
    }
  })

  headline = Rect { ..block, rows: shape.headline_rows }
  Placement { story: rank, span: shape.span, block, headline, picture, text_columns, jump_line }
}

// Shares lines among the text columns so that they end level. If the last row isn't full, it's
// filled from the left.
fn flow(body: Body, lines: Int, left: Int, top: Int, text_width: Int) -> List<TextColumn> {
  proved require lines >= 1 and text_width >= 1
  claim holds_lines(result, lines) and result.size <= body.text_columns
  claim if body.picture_rows == 0 and result.first() is some(text) {
    text.rect.column == left and text.rect.row == top
  }

  claim every text in result {
    body.has_room_at(text.rect, left, top, body.rows_for(lines), text_width)
  }

  full_rows = body.rows_for(lines) - 1
  in_last_row = lines - body.capacity(full_rows)

  var text_columns = List<TextColumn>(), first_line = 0
  for index in 0..body.text_columns {
    invariant text_columns.size == index
    invariant first_line
      == index * full_rows
        + min(index, in_last_row)
        - max(index - body.first_covered, 0) * body.picture_rows
    invariant holds_lines(text_columns, first_line)
    invariant every text in text_columns {
      body.has_room_at(text.rect, left, top, full_rows + 1, text_width)
        and text.rect.column + text_width <= left + index * text_width
    }

    start = if index < body.first_covered { 0 } else { body.picture_rows }
    rows = full_rows + Int(index < in_last_row) - start
    if rows <= 0 { break }
    rect = Rect { column: left + index * text_width, row: top + start, columns: text_width, rows }
    text_columns.push(TextColumn { rect, first_line })
    first_line += rows
  }

  text_columns
}

fn take_last_line(edit text_columns: List<TextColumn>) -> Rect {
  spec lines = (old text_columns).sum(text => text.rect.rows)
  proved require holds_lines(text_columns, text_columns.sum(text => text.rect.rows))
  proved require every text in text_columns { text.rect.rows >= 1 }
  claim holds_lines(text_columns, lines - 1) and result.rows == 1
  claim text_columns.size <= (old text_columns).size
  claim any whole in old text_columns { is_run_of(result, whole.rect) }
  claim every text in text_columns {
    share_no_cell(text.rect, result)
      and any whole in old text_columns { is_run_of(text.rect, whole.rect) }
  }

  var last = text_columns.pop() else panic("a placed story has at least one line")
  last.rect.rows -= 1
  if last.rect.rows > 0 { text_columns.push(last) }
  Rect { ..last.rect, row: last.rect.bottom(), rows: 1 }
}
