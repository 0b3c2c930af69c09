import ./board { Board }
import ./page { Page }
import ./rect { Rect }
import ./story { Span, Story }

const briefs: List<Story> = List.filled(4, Story {
  spans: [1, 2, 3].map(columns => Span { columns, headline_rows: 0, paragraph_lines: [6] }),
})

const three_columns = Page { columns: 3, rows: 30 }

fn laid_out(board: Board, plan: [Pick]) -> List<Block> {
  var blocks = List<Block>()
  for pick in plan { blocks.push(place(board.sheet(), blocks, pick)) }
  blocks
}

test "a pick goes in its column, or else in the first where it starts highest" {
  board = Board(three_columns, briefs, true)
  [one, two, _] = board.shapes[0] else panic("there are three spans")
  blocks = laid_out(board, [
    Pick { story: 0, shape: two, column: 2 },
    Pick { story: 1, shape: one },
    Pick { story: 2, shape: one },
  ])

  expect blocks.map(block => (block.column, block.row)) == [(1, 0), (0, 0), (1, 3)]
}

test "a varied plan keeps its stories and its lead, and can be recovered from its blocks" (
  seed: u32,
) {
  board = Board(three_columns, briefs, true)
  var rng = random.new(seed)
  var plan = List.filled_by(4, story => Pick { story, shape: board.shapes[0][0] })
  for _ in 0..30 {
    vary(edit plan, board.shapes, 3, edit rng)
    expect plan[0].story == 0 and plan.map(pick => pick.story).sorted() == [0, 1, 2, 3]
    blocks = laid_out(board, plan)
    expect laid_out(board, plan_of(board.sheet(), blocks)).sorted_by(block => block.story)
      == blocks.sorted_by(block => block.story)
  }
}

test "skipping the top of the page doesn't change where any pick goes" (
  seed: u32,
  keeps_headlines_apart: Bool,
) {
  var rng = random.new(seed)
  notice = Rect { column: rng.below(4), row: rng.below(12), columns: 2, rows: 1 + rng.below(5) }
  page = Page { columns: 5, rows: 30, notices: [notice] }
  stories = List.filled_by(20, _ => Story {
    spans: [1, 2, 3].map(columns => Span {
      columns,
      headline_rows: rng.below(3),
      paragraph_lines: [1 + rng.below(8)],
    }),
  })

  board = Board(page, stories, keeps_headlines_apart)
  var plan = List.filled_by(20, story => Pick { story, shape: board.shapes[story][rng.below(3)] })
  for _ in 0..20 {
    vary(edit plan, board.shapes, page.columns, edit rng)
    blocks = laid_out(board, plan)
    for at, block in blocks {
      expect place_next(board.sheet(), plan, blocks[..at]) == block
    }
  }
}
