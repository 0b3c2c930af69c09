// Which story leads, and where it starts, when the notices leave a gap at the top of the page.
import pagefit { HeldOver, Options, Page, Span, Story, fit }
import ./helpers { at, story_of }

const beside_masthead = Page { columns: 4, rows: 40, notices: [at(0, 0, 3, 6)] }

fn headed(headline_rows: Int, widths: [Int], lines: [Int]) -> Story {
  Story { spans: widths.map(columns => Span { columns, headline_rows, paragraph_lines: lines }) }
}

test "a lead that's too wide for the gap beside the masthead starts below it" {
  stories = [headed(3, [2, 3, 4], [9, 9, 9]), headed(2, [2, 3], [6, 6]), story_of([1], [3])]
  layout = fit(beside_masthead, stories, each(Options {}, Options { budget: 0 }))
  expect layout.paragraphs == [[:placed, :placed, :placed], [:placed, :placed], [:placed]]
  expect layout.placements[0].block.row == 6
  for row in 0..6 { expect layout.holes.any(hole => hole.has_cell(3, row)) }
}

test "a lead that can start in the gap beside the masthead does" {
  layout = fit(beside_masthead, [headed(3, [1, 2], [9, 9, 9])])
  expect layout.placements.map(placed => placed.block) == [at(3, 0, 1, 30)]
}

test "a story whose only room is above the lead is held over" {
  page = Page { columns: 2, rows: 10, notices: [at(0, 0, 1, 6)] }
  layout = fit(page, [story_of([3], [1]), story_of([2], [6]), story_of([1], [3])])
  expect layout.placements.map(placed => (placed.story, placed.block)) == [(1, at(0, 6, 2, 4))]
  expect layout.held_over
    == [HeldOver { story: 0, reason: :too_large }, HeldOver { story: 2, reason: :no_room }]

  expect layout.holes == [at(1, 0, 1, 6)]
}

test "the lead is trimmed if that lets it start higher, even though it would fit whole lower down" {
  page = Page { columns: 1, rows: 30, notices: [at(0, 6, 1, 4)] }
  layout = fit(page, [Story { ..story_of([1], [5, 4]), optional_paragraphs: 1 }])
  expect layout.placements[0].block == at(0, 0, 1, 6)
}
