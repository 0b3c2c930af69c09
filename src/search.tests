import ../tests/stories { headless }
import ./page { Page }

test "a waiting story that takes a hole keeps it when cuts are given back" {
  stories = [headless([2, 6], 1), headless([9]), headless([5]), headless([4])]
  board = Board(Page { columns: 1, rows: 10 }, stories, true)
  var blocks: List<Block> = [Block { story: 0, shape: board.shapes[0][0], column: 0, row: 0 }]
  fill_holes(board, edit blocks)

  var search = Search { board, rng: random.new(0) }
  expect search.give_back(blocks, 1_000).map(block => (block.story, block.shape.rows))
    == [(0, 2), (2, 5)]
}
