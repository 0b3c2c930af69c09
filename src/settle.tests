import ../tests/helpers { strip }
import ../tests/stories { headless }
import ./page { Page }
import ./rect { Rect }

const ten_rows = strip(10)

fn shortest(board: Board, story: Int, row: Int) -> Block {
  Block { story, shape: board.shapes[story][0], column: 0, row }
}

// Each block's story, first row and depth.
fn summary(blocks: [Block]) -> List<(Int, Int, Int)> {
  blocks.map(block => (block.story, block.row, block.shape.rows))
}

test "blocks rise into holes, and get back what was trimmed" {
  stories = [headless([2, 2], 1), headless([2, 2, 5], 2)]
  board = Board(ten_rows, stories, true)
  expect summary(settle(board, [shortest(board, 1, 8), shortest(board, 0, 0)]))
    == [(0, 0, 4), (1, 4, 4)]
}

test "blocks move down so that a story above them gets back what was trimmed" {
  stories = [headless([2, 2, 2, 2], 3), headless([1]), headless([2])]
  board = Board(ten_rows, stories, true)
  proposal = [shortest(board, 0, 0), shortest(board, 1, 2), shortest(board, 2, 3)]
  expect summary(settle(board, proposal)) == [(0, 0, 6), (1, 6, 1), (2, 7, 2)]
}

test "what was trimmed isn't restored at the cost of a story that could have the room" {
  stories = [headless([2, 4], 1), headless([2]), headless([5])]
  board = Board(ten_rows, stories, true)
  expect summary(settle(board, [shortest(board, 0, 0), shortest(board, 1, 2)]))
    == [(0, 0, 2), (1, 2, 2), (2, 4, 5)]
}

test "a story stays trimmed if that keeps the next one above a notice" {
  page = Page { ..ten_rows, notices: [Rect { column: 0, row: 4, columns: 1, rows: 4 }] }
  stories = [headless([2, 1], 1), headless([2])]
  board = Board(page, stories, true)
  expect summary(settle(board, [shortest(board, 0, 0), shortest(board, 1, 2)]))
    == [(0, 0, 2), (1, 2, 2)]
}

test "a story takes the place of a less important one" {
  stories = [headless([4]), headless([5]), headless([6]), headless([1])]
  board = Board(ten_rows, stories, true)
  expect summary(settle(board, [shortest(board, 0, 0), shortest(board, 2, 4)]))
    == [(0, 0, 4), (1, 4, 5), (3, 9, 1)]
}

test "a proposal that breaks the rules doesn't get through" {
  stories = [headless([4]), headless([5])]
  board = Board(ten_rows, stories, true)
  proposal = [shortest(board, 0, each(0, 1)), shortest(board, 1, each(0, 2, 6))]
  expect summary(seat_by_rank(board, proposal)) == [(0, 0, 4), (1, 4, 5)]
}

test "a proposed block that's too small for its story doesn't get through" {
  stories = [headless([4]), headless([5])]
  board = Board(ten_rows, stories, true)
  squashed = Block { ..shortest(board, 1, 4), shape: board.shapes[0][0] }
  expect summary(settle(board, [shortest(board, 0, 0), squashed])) == [(0, 0, 4), (1, 4, 5)]
}
