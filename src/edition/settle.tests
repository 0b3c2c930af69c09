import ../../tests/helpers { strips }
import ../../tests/stories { continuable, headless, tied }
import ../page { Page }
import ../rect { Rect }
import ../story { Span, Story }

fn leg_of(story: Int, shape: Shape, page: Int, row: Int) -> Leg {
  Leg { page, block: Block { story, shape, column: 0, row } }
}

fn shortest(book: Book, story: Int, page: Int, row: Int) -> Run {
  Run { start: leg_of(story, book.ways[story][0].starts[0], page, row) }
}

// Story 0, cut as far as it may be, at the tops of pages 0 and 1.
fn jumping(book: Book, jump_after: Int) -> Run {
  way = book.way(0, jump_after) else panic("it may jump there")
  Run { start: leg_of(0, way.starts[0], 0, 0), rest: leg_of(0, way.rests[0], 1, 0) }
}

// Each page's blocks, as their story, first row and depth.
fn summary(runs: [Run]) -> List<List<(Int, Int, Int)>> {
  by_page(runs, 2).map(blocks => blocks.map(block => (block.story, block.row, block.shape.rows)))
}

test "a trimmed story moves to a hole on another page to run whole" {
  (pages, stories) = (strips([10, 10]), [headless([6]), headless([3, 3], 1)])
  book = Book(pages, stories, true)
  expect summary(settle(book, [shortest(book, 0, 0, 0), shortest(book, 1, 0, 6)]))
    == [[(0, 0, 6)], [(1, 0, 6)]]
}

test "blocks move down so that a continuation gets back what was trimmed" {
  pages = strips([3, 8])
  stories = [continuable(headless([2, 2, 3], 1)), headless([2])]
  book = Book(pages, stories, true)
  expect summary(settle(book, [jumping(book, 1), shortest(book, 1, 1, 3)]))
    == [[(0, 0, 3)], [(0, 0, 6), (1, 6, 2)]]
}

test "blocks move down so that a later jump leaves the continuation room for more" {
  pages = strips([8, 6])
  stories = [continuable(headless([2, 3, 2, 3], 1)), tied(headless([2]), 0)]
  book = Book(pages, stories, true)
  expect summary(settle(book, [jumping(book, 1), shortest(book, 1, 0, 3)]))
    == [[(0, 0, 6), (1, 6, 2)], [(0, 0, 6)]]
}

test "a story gets back two paragraphs if that pushes the next block past a notice" {
  pages = [Page { columns: 2, rows: 8, notices: [Rect { column: 1, row: 2, columns: 1, rows: 3 }] }]
  wide = Story { spans: [Span { columns: 2, headline_rows: 0, paragraph_lines: [2] }] }
  stories = [headless([1, 1, 3], 2), wide]
  book = Book(pages, stories, true)
  expect summary(settle(book, [shortest(book, 0, 0, 0), shortest(book, 1, 0, 1)]))
    == [[(0, 0, 5), (1, 5, 1)], []]
}

test "a story that a page needs as its lead runs more by landing there" {
  split = Page { columns: 1, rows: 12, notices: [Rect { column: 0, row: 5, columns: 1, rows: 1 }] }
  pages = strips([3]) + [split] + strips([20])
  stories = [
    headless([1]),
    continuable(headless([1, 1, 1, 9], 2)),
    tied(headless([6]), 1),
    tied(headless([2]), 1),
  ]
  book = Book(pages, stories, true)
  trimmed = shortest(book, 1, 1, 0)
  runs = [shortest(book, 0, 0, 0), trimmed, shortest(book, 2, 1, 6), shortest(book, 3, 1, 3)]
  expect summary(move_to_run_more(book, runs, trimmed) else [])
    == [[(0, 0, 1), (1, 1, 2)], [(1, 0, 3), (2, 6, 6), (3, 3, 2)]]
}

test "a story takes the place of a less important one on any page" {
  (pages, stories) = (strips([5, 5]), [headless([5]), headless([4]), headless([3])])
  book = Book(pages, stories, true)
  expect summary(settle(book, [shortest(book, 0, 0, 0), shortest(book, 2, 1, 0)]))
    == [[(0, 0, 5)], [(1, 0, 4)]]
}

test "a waiting story takes a hole on a later page sooner than it puts a lesser one out" {
  (pages, stories) = (strips([8, 4]), [headless([4]), headless([4]), tied(headless([3]), 0)])
  book = Book(pages, stories, true)
  expect summary(settle(book, [shortest(book, 0, 0, 0), shortest(book, 2, 0, 4)]))
    == [[(0, 0, 4), (2, 4, 3)], [(1, 0, 4)]]
}

test "a proposal that breaks the rules doesn't get through" {
  (pages, stories) = (strips([10, 10]), [headless([4]), tied(headless([5]), 1)])
  book = Book(pages, stories, true)
  proposal = [
    shortest(book, 0, each(0, 1), each(0, 1)),
    shortest(book, 1, each(0, 1), each(0, 4, 6)),
  ]
  expect summary(seat_by_rank(book, proposal)) == [[(0, 0, 4)], [(1, 0, 5)]]
}

test "a proposed jump that doesn't land at the next paragraph doesn't get through" {
  (pages, stories) = (strips([6, 6]), [continuable(headless([2, 3, 2]))])
  book = Book(pages, stories, true)
  good = jumping(book, 2)
  expect seat_by_rank(book, [Run { ..good, rest: each(none, jumping(book, 1).rest) }]) == [good]
}
