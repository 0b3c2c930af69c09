import ../tests/helpers { at }

fn page_with(take notices: List<Rect>) -> Page { Page { columns: 4, rows: 10, notices } }

test "a page needs a size" {
  size = each(Int.min_value(), 0, max_measure + 1)
  expect Page { columns: size, rows: 5 }.fault() == :bad_size
  expect Page { columns: 5, rows: size }.fault() == :bad_size
}

test "a notice has to be on the page" {
  notice = each(
    at(-1, 0, 2, 2),
    at(3, 0, 2, 2),
    at(0, 9, 1, 2),
    at(0, 0, 0, 1),
    at(Int.max_value(), 0, 1, 1),
    at(1, 1, 1, Int.max_value()),
    at(1, 1, Int.min_value(), 1),
  )

  expect page_with([at(0, 0, 4, 10), notice]).fault() == :bad_notice(1)
}

test "the highest room is beside the notices only if it's wide and deep enough" {
  expect page_with([]).highest_room(4, 10) == at(0, 0, 4, 10)
  expect page_with([at(0, 0, 3, 2)]).highest_room(1, 1) == at(3, 0, 1, 1)
  expect page_with([at(0, 0, 3, 2)]).highest_room(2, 1) == at(0, 2, 2, 1)
  expect page_with([at(0, 0, 3, 2), at(3, 4, 1, 1)]).highest_room(1, 5) == at(0, 2, 1, 5)
  expect page_with([at(3, 0, 1, 5), at(0, 0, 3, 2)]).highest_room(1, 1) == at(0, 2, 1, 1)
  expect page_with([at(0, 0, 4, 10)]).highest_room(1, 1) is none
}

test "holes are as wide as they can be, and then as deep" {
  expect page_with([at(0, 0, 2, 6)]).holes([at(2, 0, 1, 2), at(2, 2, 1, 4)])
    == [at(3, 0, 1, 6), at(0, 6, 4, 4)]
}

test "a cell that two notices cover is taken only once" {
  expect page_with([at(0, 0, 2, 2), at(1, 1, 2, 2)]).free_cells() == 33
}

type Small = Int where 0 <= it <= 9

test "holes and the highest room for one cell agree with a look at each cell" (
  corners: List<(Small, Small, Small, Small)>,
) {
  page = page_with(corners.map(((a, b, c, d)) => {
    at(a % 4, b, 1 + c % (4 - a % 4), 1 + d % (10 - b))
  }))

  holes = page.holes([])
  expect page.fault() is none and holes.all(hole => page.holds(hole))

  var highest = 10
  for row in reverse 0..10 {
    for column in 0..4 {
      is_free = not page.notices.any(notice => notice.has_cell(column, row))
      expect holes.count(hole => hole.has_cell(column, row)) == Int(is_free)
      if is_free { highest = row }
    }
  }

  expect (page.highest_room(1, 1)?.row else 10) == highest
}
