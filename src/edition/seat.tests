import ../../tests/helpers { strips }
import ../../tests/stories { continuable, plain, tied, with_picture }
import ../page { Page }
import ../rect { Rect }
import ../story { Story }

// The page, first row and depth of each block, if the last story runs after those before it.
fn last_run(pages: [Page], stories: [Story]) -> List<(Int, Int, Int)> {
  book = Book(pages, stories, true)
  var runs = List<Run>()
  for story in 0..stories.size { runs.push(best_run(book, runs, story) else return []) }
  run = runs[stories.size - 1]
  run.legs().map(leg => (leg.page, leg.block.row, leg.block.shape.rows))
}

test "a story runs all it can before the jump, and lands on the nearest page with room" {
  expect last_run(strips([10, 5, 6, 20]), [continuable(plain([4, 4, 4]))])
    == [(0, 0, 10), (2, 0, 6)]
}

test "a story lands further on sooner than it's trimmed" {
  expect last_run(strips([6, 6, 10]), [continuable(plain([4, 4, 4], 1))]) == [(0, 0, 6), (2, 0, 10)]
}

test "a story jumps sooner than it's trimmed to the same depth" {
  expect last_run(strips([5, 8]), [continuable(plain([3, 1, 5], 1))]) == [(0, 0, 5), (1, 0, 8)]
}

test "a story starts later to keep its picture, unless it has to lead the front page" {
  pictured = with_picture(continuable(plain([2])), 5)
  expect last_run(strips([6, 8]), [continuable(plain([1])), pictured]) == [(1, 0, 8)]
  expect last_run(strips([6, 8]), [pictured]) == [(0, 0, 3)]
}

test "a tied story starts on its page or nowhere" {
  expect last_run(strips([9, 9]), [tied(continuable(plain([4])), 1)]) == [(1, 0, 5)]
  expect last_run(strips([9, 4]), [tied(continuable(plain([4])), 1)]) == []
}

const split = Page {
  columns: 1,
  rows: 20,
  notices: [Rect { column: 0, row: 4, columns: 1, rows: 2 }],
}

test "a cut lifts a page's lead only if the rest could land among the more important stories" {
  pages = [split] + strips([12])
  lead = continuable(plain([2, 8]))
  expect last_run(pages, [tied(continuable(plain([1])), 1), lead]) == [(0, 0, 4), (1, 2, 10)]
  expect last_run(pages, [tied(continuable(plain([2])), 1), lead]) == [(0, 6, 11)]
}

test "a continuation that leads its page is trimmed if that lets it start higher" {
  expect last_run(strips([4]) + [split], [continuable(plain([2, 2, 3], 1))])
    == [(0, 0, 4), (1, 0, 4)]
}
