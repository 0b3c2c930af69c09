import ./story { Span }

const anything: List<Story> =
  List.filled(3, Story { spans: [Span { columns: 1, headline_rows: 1, paragraph_lines: [1, 1] }] })

const notched = Page {
  columns: 4,
  rows: 12,
  notices: [Rect { column: 3, row: 4, columns: 1, rows: 3 }],
}

fn sized(columns: Int, rows: Int, headline_rows: Int = 2) -> Shape {
  Shape { span: 0, picture: none, paragraphs: 2, columns, rows, headline_rows, inked_cells: 1 }
}

const lead = Block { story: 0, shape: sized(2, 6), column: 0, row: 0 }

test "a block goes below what's in its way, or above it if there's room" {
  board = Board(notched, anything, true)
  expect board.sheet().highest_block([lead], 1, sized(1, 4), 1).row == 6
  expect board.sheet().highest_block([lead], 1, sized(1, 4), 3).row == 0
  expect board.sheet().highest_block([lead], 1, sized(1, 5), 3).row == 7
  expect board.sheet().highest_block([lead], 1, sized(4, 9), 0).row == 7
}

test "a headline drops below its neighbor's, unless that rule is off or it has no depth" {
  expect Board(notched, anything, true).sheet().highest_block([lead], 1, sized(1, 4), 2).row == 2
  expect Board(notched, anything, false).sheet().highest_block([lead], 1, sized(1, 4), 2).row == 0
  expect Board(notched, anything, true).sheet().highest_block([lead], 1, sized(1, 4, 0), 2).row == 0
}

test "a block that breaks any rule isn't allowed" {
  board = Board(notched, anything, true)
  good = Block { story: 1, shape: sized(1, 4), column: 2, row: 2 }
  expect board.allows([], lead) and board.allows([lead], good)
  expect not board.allows([], Block { ..lead, row: 1 })
  expect not board.allows(
    [lead],
    each(
      Block { ..good, column: 1 },
      Block { ..good, column: 3 },
      Block { ..good, column: 4 },
      Block { ..good, row: 1 },
      Block { ..good, row: 9 },
      Block { ..good, shape: Shape { ..good.shape, paragraphs: 1 } },
    ),
  )
}

test "the columns to try are at the edges of things, and one past a block's" {
  board = Board(Page { columns: 100, rows: 12, notices: notched.notices }, anything, true)
  expect [0, 2, 3, 4].map(column => board.sheet().next_column([lead], column)) == [2, 3, 4, 100]
}
