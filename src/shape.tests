const small_page = Page { columns: 4, rows: 12 }

fn span_of(columns: Int, take paragraph_lines: List<Int>) -> Span {
  Span { columns, headline_rows: 1, paragraph_lines }
}

fn sizes(story: Story) -> List<(Int, Int, Int)> {
  shapes_of(story, small_page).map(shape => (shape.columns, shape.rows, shape.paragraphs))
}

// Draws the story's first shape, with each line of text as its number.
fn drawn(story: Story) -> List<Text> {
  shape = shapes_of(story, small_page)[0]
  draw(typeset(story, 0, shape, block_for(shape)))
}

// Draws its first way to continue after one paragraph.
fn drawn_rest(story: Story) -> List<Text> {
  shape = continuations_of(story, 1, small_page)[0]
  draw(typeset_rest(story, 0, 1, shape, block_for(shape)))
}

fn block_for(shape: Shape) -> Rect {
  Rect { column: 1, row: 2, columns: shape.columns, rows: shape.rows }
}

fn draw(placed: Placement) -> List<Text> {
  List.filled_by(placed.block.rows, row => {
    List.filled_by(placed.block.columns, column => cell(placed, column + 1, row + 2)).join("")
  })
}

fn cell(placed: Placement, column: Int, row: Int) -> Text {
  if placed.text_columns.first_where(text => text.rect.has_cell(column, row)) is some(text) {
    return "{text.first_line + row - text.rect.row}"
  }

  if placed.picture is some(picture) and picture.rect.has_cell(column, row) { return "P" }
  if placed.jump_line is some(line) and line.has_cell(column, row) { return ">" }
  if placed.headline.has_cell(column, row) { "H" } else { "." }
}

test "a wider block is shallower, and one that's larger than the page is left out" {
  spans: List<Span> = [1, 2, 3, 5].map(columns => span_of(columns, [7, 5]))
  expect sizes(Story { spans }) == [(2, 7, 2), (3, 5, 2)]
}

test "a block whose cells an Int couldn't count is left out, on either side of a jump" {
  billion = 1_000_000_000
  page = Page { columns: billion, rows: billion }
  span = Span { ..span_of(billion, List.filled(30, billion)), text_width: billion }
  story = Story { spans: [span], continue_after: 20 }
  expect shapes_of(story, page) == [] and openings_of(story, 20, page) == []
  expect continuations_of(story, 20, page) == []
}

test "a paragraph isn't cut unless that saves a row" {
  story = Story { spans: [span_of(3, [3, 1, 1, 2])], optional_paragraphs: 3 }
  expect sizes(story) == [(3, 2, 1), (3, 3, 3), (3, 4, 4)]
}

test "a picture that's needed rules out the spans that are too narrow for it" {
  spans: List<Span> = [span_of(1, [4]), span_of(2, [4])]
  story = Story { spans, pictures: [Picture { columns: 2, rows: 3 }] }
  expect sizes(story) == [(1, 5, 1), (2, 6, 1), (2, 3, 1)]
  expect sizes(Story { ..story, needs_picture: true }) == [(2, 6, 1)]
}

test "text columns end level, and empty ones are left out" {
  expect drawn(Story { spans: [span_of(4, [5])] }) == ["HHHH", "0234", "1..."]
  expect drawn(Story { spans: [span_of(4, [2])] }) == ["HHHH", "01.."]
}

test "text runs beside a picture, and then below it" {
  pictures: List<Picture> = [Picture { columns: 2, rows: 3 }]
  expect drawn(Story { spans: [span_of(3, [2])], pictures }) == ["HHH", "0PP", "1PP", ".PP"]
  expect drawn(Story { spans: [span_of(3, [8])], pictures })
    == ["HHH", "0PP", "1PP", "2PP", "357", "46."]
}

test "a wide text column starts below a picture that covers any of it" {
  span = Span { ..span_of(4, [4]), text_width: 2 }
  expect drawn(Story { spans: [span], pictures: [Picture { columns: 1, rows: 2 }] })
    == ["HHHH", "00.P", "11.P", "2233"]
}

test "a jump line follows the last line that's placed" {
  expect drawn(Story { spans: [span_of(2, [3, 9])], continue_after: 1 }) == ["HH", "02", "1>"]
  expect drawn(Story { spans: [span_of(2, [1, 9])], continue_after: 1 }) == ["HH", "0>"]
}

test "a shape's ink is its headline, picture, text and jump line, and not its blank space" {
  pictures: List<Picture> = [Picture { columns: 1, rows: 3 }]
  story = Story {
    spans: [Span { ..span_of(4, [1, 20]), text_width: 2 }],
    pictures,
    continue_after: 1,
  }

  expect drawn(story) == ["HHHH", "00.P", ">>.P", "...P"]
  expect shapes_of(story, small_page)[0].inked_cells == 11
}

test "a story can stop for a jump where the next paragraph would take no more room" {
  story = Story { spans: [span_of(1, [3, 1, 5])], optional_paragraphs: 1, continue_after: 1 }
  expect sizes(story) == [(1, 5, 2), (1, 10, 3)]
  expect openings_of(story, 1, small_page).map(shape => (shape.rows, shape.paragraphs)) == [(5, 1)]
}

test "a continuation loses only optional paragraphs, and is no larger than the page" {
  spans: List<Span> = [1, 2, 5].map(columns => span_of(columns, [3, 6, 3, 5]))
  shapes = continuations_of(Story { spans, optional_paragraphs: 1 }, 1, small_page)
  expect shapes.map(shape => (shape.columns, shape.rows, shape.paragraphs))
    == [(1, 11, 3), (2, 6, 3), (2, 9, 4)]
}

test "a continuation has its jump line first and no picture, and counts its lines from 0" {
  pictures: List<Picture> = [Picture { columns: 1, rows: 1 }]
  expect drawn_rest(Story { spans: [span_of(2, [9, 4])], pictures, needs_picture: true })
    == ["HH", ">2", "03", "1."]
  expect drawn_rest(Story { spans: [span_of(4, [9, 2])] }) == ["HHHH", ">01."]
}

test "a span may give the depth of its jump headline" {
  span = span_of(2, [9, 1])
  expect drawn_rest(Story { spans: [Span { ..span, jump_headline_rows: 0 }] }) == [">0"]
  expect drawn_rest(Story { spans: [Span { ..span, jump_headline_rows: 2 }] }) == ["HH", "HH", ">0"]
}
