import ../../tests/helpers { strips }
import ../../tests/stories { continuable, headless }
import ../page { Page }
import ../story { Story }
import ./settle { seat_by_rank }

const two_pages: List<Page> = strips([10, 10])

// Each story's pages, once room is found for the last, which has none as things stand.
fn pages_after_housing(stories: [Story], first_movable: Int = 0) -> List<List<Int>>? {
  book = Book(two_pages, stories, true)
  runs = seat_by_rank(book, [])
  expect runs.size == stories.size - 1

  terms = Terms { owed: List.filled(stories.size, Standing {}), first_movable }
  var draft = Draft(book, runs, terms), rng = random.new(0)
  (found, _) = draft.house([runs.size], 5_000, edit rng)
  housed = try found
  expect seat_by_rank(book, housed) == housed
  housed.map(run => run.legs().map(leg => leg.page))
}

test "stories change pages to make room for another, unless they have to stay" {
  stories = [4, 4, 6, 6].map(lines => continuable(headless([lines])))
  expect (pages_after_housing(stories) else []).first_items(2) == [[0], [1]]
  expect pages_after_housing(stories, 2) is none
}

test "a story jumps to make room for another" {
  expect (pages_after_housing([
    continuable(headless([3, 3])),
    continuable(headless([6])),
    continuable(headless([6])),
  ]) else []).first_items(1) == [[0, 1]]
}
