// Which story leads a page, and where it starts (rule 2).
import pagefit { HeldOver, Options, Page, fit, fit_edition }
import ./helpers { at, blocks, budgets, rows_by_page, strips, two_by_ten }
import ./stories { all_tied, continuable, plain, story_of }

const beside_masthead = Page { columns: 4, rows: 40, notices: [at(0, 0, 3, 6)] }

test "a lead that's too wide for the gap beside the masthead starts below it" {
  stories = [
    story_of([2, 3, 4], [9, 9, 9], headline_rows: 3),
    story_of([2, 3], [6, 6], headline_rows: 2),
    plain([3]),
  ]
  layout = fit(beside_masthead, stories, each(Options {}, Options { budget: 0 }))
  expect layout.paragraphs == [[:placed, :placed, :placed], [:placed, :placed], [:placed]]
  expect layout.placements[0].block.row == 6
  for row in 0..6 { expect layout.holes.any(hole => hole.has_cell(3, row)) }
}

test "a lead that can start in the gap beside the masthead does" {
  layout = fit(beside_masthead, [story_of([1, 2], [9, 9, 9], headline_rows: 3)])
  expect layout.placements.map(placed => placed.block) == [at(3, 0, 1, 30)]
}

test "the lead starts at the same row whether or not a gap that it can't use is covered" {
  page = Page { ..two_by_ten, notices: [at(0, 0, each(1, 2), 3)] }
  expect blocks(fit(page, [story_of([2], [4])])) == [at(0, 3, 2, 3)]
}

test "a story may start beside a notice, unless that's above the lead" {
  page = Page { ..two_by_ten, notices: [at(0, 0, 1, 3)] }
  wide = story_of([2], [4])
  narrow = plain([2])
  expect blocks(fit(page, [narrow, wide])) == [at(1, 0, 1, 3), at(0, 3, 2, 3)]
  expect blocks(fit(page, [wide, narrow])) == [at(0, 3, 2, 3), at(0, 6, 1, 3)]

  layout = fit(page, [wide, wide, narrow])
  expect blocks(layout) == [at(0, 3, 2, 3), at(0, 6, 2, 3)]
  expect layout.held_over == [HeldOver { story: 2, reason: :no_room }]
}

test "a story whose only room is above the lead is held over" {
  page = Page { columns: 2, rows: 10, notices: [at(0, 0, 1, 6)] }
  layout = fit(page, [story_of([3], [1]), story_of([2], [6]), plain([3])])
  expect layout.placements.map(placed => (placed.story, placed.block)) == [(1, at(0, 6, 2, 4))]
  expect layout.held_over
    == [HeldOver { story: 0, reason: :too_large }, HeldOver { story: 2, reason: :no_room }]

  expect layout.holes == [at(1, 0, 1, 6)]
}

test "the lead is trimmed if that lets it start higher, even though it would fit whole lower down" {
  page = Page { columns: 1, rows: 30, notices: [at(0, 6, 1, 4)] }
  layout = fit(page, [plain([5, 4], 1)])
  expect layout.placements[0].block == at(0, 0, 1, 6)
}

test "the lead jumps to start above a notice, if the rest can land" {
  front = Page { columns: 1, rows: 20, notices: [at(0, 4, 1, 2)] }
  stories = [continuable(plain([2, 8]))]
  options = each(budgets)
  expect rows_by_page(fit_edition([front] + strips([10]), stories, options)) == ["0: 0-3", "0: 0-9"]
  expect rows_by_page(fit_edition([front] + strips([9]), stories, options)) == ["0: 6-16", ""]
}

test "a story stays trimmed to lead a page, if another could run only below it there" {
  split = Page { columns: 1, rows: 10, notices: [at(0, 4, 1, 1)] }
  stories = [plain([1]), plain([1, 6], 1)] + all_tied([plain([4]), plain([1])], 1)
  expect rows_by_page(fit_edition(strips([2]) + [split] + strips([10]), stories))
    == ["0: 0-1", "1: 0-1, 2: 5-9, 3: 2-3", ""]
}
