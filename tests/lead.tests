// Which story leads, and where it starts, when the notices leave a gap at the top of the page.
import pagefit { HeldOver, Options, Page, fit }
import ./helpers { at }
import ./stories { plain, story_of }

const beside_masthead = Page { columns: 4, rows: 40, notices: [at(0, 0, 3, 6)] }

test "a lead that's too wide for the gap beside the masthead starts below it" {
  stories = [
    story_of([2, 3, 4], [9, 9, 9], headline_rows: 3),
    story_of([2, 3], [6, 6], headline_rows: 2),
    plain([3]),
  ]
  layout = fit(beside_masthead, stories, each(Options {}, Options { budget: 0 }))
  expect layout.paragraphs == [[:placed, :placed, :placed], [:placed, :placed], [:placed]]
  expect layout.placements[0].block.row == 6
  for row in 0..6 { expect layout.holes.any(hole => hole.has_cell(3, row)) }
}

test "a lead that can start in the gap beside the masthead does" {
  layout = fit(beside_masthead, [story_of([1, 2], [9, 9, 9], headline_rows: 3)])
  expect layout.placements.map(placed => placed.block) == [at(3, 0, 1, 30)]
}

test "a story whose only room is above the lead is held over" {
  page = Page { columns: 2, rows: 10, notices: [at(0, 0, 1, 6)] }
  layout = fit(page, [story_of([3], [1]), story_of([2], [6]), plain([3])])
  expect layout.placements.map(placed => (placed.story, placed.block)) == [(1, at(0, 6, 2, 4))]
  expect layout.held_over
    == [HeldOver { story: 0, reason: :too_large }, HeldOver { story: 2, reason: :no_room }]

  expect layout.holes == [at(1, 0, 1, 6)]
}

test "the lead is trimmed if that lets it start higher, even though it would fit whole lower down" {
  page = Page { columns: 1, rows: 30, notices: [at(0, 6, 1, 4)] }
  layout = fit(page, [plain([5, 4], 1)])
  expect layout.placements[0].block == at(0, 0, 1, 6)
}
