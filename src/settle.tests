import ./page { Page }
import ./rect { Rect }
import ./story { Span, Story }

const strip = Page { columns: 1, rows: 10 }

fn story_of(take paragraph_lines: List<Int>, optional_paragraphs: Int = 0) -> Story {
  Story { spans: [Span { columns: 1, headline_rows: 0, paragraph_lines }], optional_paragraphs }
}

fn shortest(board: Board, story: Int, row: Int) -> Block {
  Block { story, shape: board.shapes[story][0], column: 0, row }
}

// Each block's story, first row and depth.
fn summary(blocks: [Block]) -> List<(Int, Int, Int)> {
  blocks.map(block => (block.story, block.row, block.shape.rows))
}

test "blocks rise into holes, and get back what was trimmed" {
  stories = [story_of([2, 2], 1), story_of([2, 2, 5], 2)]
  board = Board(strip, stories, true)
  expect summary(settle(board, [shortest(board, 1, 8), shortest(board, 0, 0)]))
    == [(0, 0, 4), (1, 4, 4)]
}

test "blocks move down so that a story above them gets back what was trimmed" {
  stories = [story_of([2, 2, 2, 2], 3), story_of([1]), story_of([2])]
  board = Board(strip, stories, true)
  proposal = [shortest(board, 0, 0), shortest(board, 1, 2), shortest(board, 2, 3)]
  expect summary(settle(board, proposal)) == [(0, 0, 6), (1, 6, 1), (2, 7, 2)]
}

test "what was trimmed isn't restored at the cost of a story that could have the room" {
  stories = [story_of([2, 4], 1), story_of([2]), story_of([5])]
  board = Board(strip, stories, true)
  expect summary(settle(board, [shortest(board, 0, 0), shortest(board, 1, 2)]))
    == [(0, 0, 2), (1, 2, 2), (2, 4, 5)]
}

test "a story stays trimmed if that keeps the next one above a notice" {
  page = Page { ..strip, notices: [Rect { column: 0, row: 4, columns: 1, rows: 4 }] }
  stories = [story_of([2, 1], 1), story_of([2])]
  board = Board(page, stories, true)
  expect summary(settle(board, [shortest(board, 0, 0), shortest(board, 1, 2)]))
    == [(0, 0, 2), (1, 2, 2)]
}

test "a story takes the place of a less important one" {
  stories = [story_of([4]), story_of([5]), story_of([6]), story_of([1])]
  board = Board(strip, stories, true)
  expect summary(settle(board, [shortest(board, 0, 0), shortest(board, 2, 4)]))
    == [(0, 0, 4), (1, 4, 5), (3, 9, 1)]
}

test "a proposal that breaks the rules doesn't get through" {
  stories = [story_of([4]), story_of([5])]
  board = Board(strip, stories, true)
  proposal = [shortest(board, 0, each(0, 1)), shortest(board, 1, each(0, 2, 6))]
  expect summary(seat_by_rank(board, proposal)) == [(0, 0, 4), (1, 4, 5)]
}

test "a proposed block that's too small for its story doesn't get through" {
  stories = [story_of([4]), story_of([5])]
  board = Board(strip, stories, true)
  squashed = Block { ..shortest(board, 1, 4), shape: board.shapes[0][0] }
  expect summary(settle(board, [shortest(board, 0, 0), squashed])) == [(0, 0, 4), (1, 4, 5)]
}
