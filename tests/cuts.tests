// Which stories are cut on one page, and how far (rules 3 and 8).
import pagefit { Options, Page, Picture, Rect, Story, fit, fit_edition }
import ./helpers { at, kept, quick_page, strip, two_by_ten }
import ./stories { continuable, plain, story_of }

test "only as much is trimmed as has to be" {
  layout = fit(two_by_ten, [plain([5, 3, 3, 1], 3)])
  expect layout.paragraphs == [[:placed, :placed, :trimmed, :trimmed]]
}

test "the lead isn't cut just to lift the stories below it, when they all fit whole" {
  lead = plain([5, 150])
  cuttable = each(Story { ..lead, optional_paragraphs: 1 }, Story { ..lead, continue_after: 1 })
  stories = [cuttable] + List.filled(60, plain([1]))
  layout = fit(Page { columns: 1, rows: 280 }, stories, Options { budget: 20_000 })
  expect layout.paragraphs[0] == [:placed, :placed] and layout.holes == [at(0, 276, 1, 4)]
}

test "a story isn't trimmed to fit above a notice when a hole below could take it whole" {
  page = Page { columns: 1, rows: 100, notices: [at(0, 15, 1, 60)] }
  stories = [plain([7]), plain([5, 4], 1)]
  layout = fit(page, stories, each(Options {}, Options { budget: 0 }))
  expect layout.paragraphs[1] == [:placed, :placed]
  expect layout.placements[1].block == at(0, 75, 1, 10)
  expect layout.holes == [at(0, 8, 1, 7), at(0, 85, 1, 15)]
}

test "a story isn't continued when a hole could take more of it at another span, with its picture" {
  page = Page { columns: 2, rows: 100, notices: [at(0, 15, 2, 60), at(0, 86, 2, 14)] }
  long = Story {
    ..story_of([1, 2], [3, 14, 14]),
    pictures: [Picture { columns: 1, rows: 2 }],
    continue_after: 1,
  }

  layout = fit(page, [story_of([2], [14]), long], Options { budget: each(0, 20_000) })
  expect layout.paragraphs[1] == [:placed, :placed, :continued]
  expect layout.placements[1].block == at(0, 75, 2, 11) and layout.placements[1].picture is not none
}

// The wide story can move down past both notices, but not to anywhere between them.
const notched = Page { columns: 2, rows: 12, notices: [at(0, 4, 1, 1), at(0, 7, 1, 3)] }
const all_whole: List<Rect> = [at(0, 0, 1, 4), at(0, 10, 2, 2), at(1, 1, 1, 8)]
const small_and_default: List<Options> = [Options { budget: 0 }, Options { budget: 10 }, Options {}]

test "a story isn't trimmed if two more paragraphs would fit where one wouldn't" {
  stories = [plain([3]), story_of([2], [2]), plain([2, 3, 2], 2)]
  options = each(small_and_default)
  expect fit(notched, stories, options).placements.map(placed => placed.block) == all_whole
  expect fit_edition([notched], stories, options).pages[0].blocks.map(placed => placed.block)
    == all_whole
}

test "a story isn't continued if two more paragraphs would fit where one wouldn't" {
  lesser = continuable(plain([1, 4, 2]))
  layout = fit(notched, [plain([3]), story_of([2], [2]), lesser], each(small_and_default))
  expect layout.placements.map(placed => placed.block) == all_whole
  expect layout.paragraphs[2] == [:placed, :placed, :placed]
}

test "of two stories that are alike, the less important one is trimmed" {
  story = plain([2, 3], 1)
  expect fit(strip(60), [plain([50]), story, story], quick_page).paragraphs[1..]
    == [[:placed, :placed], [:placed, :trimmed]]
}

test "of three stories that are alike, the last is trimmed" {
  layout = fit(Page { columns: 1, rows: 25 }, List.filled(3, plain([4, 5], 1)))
  expect layout.paragraphs == [[:placed, :placed], [:placed, :placed], [:placed, :trimmed]]
}

test "of ten stories that are alike, the last five are trimmed" {
  set_time_limit(120s)
  layout = fit(Page { columns: 1, rows: 75 }, List.filled(10, plain([4, 5], 1)))
  expect kept(layout) == [2, 2, 2, 2, 2, 1, 1, 1, 1, 1]
}

test "a page of 60 stories is cut from the lowest rank up" {
  set_time_limit(120s)
  stories = List.filled(60, plain([4, 5], 1))
  layout = fit(Page { columns: 1, rows: 450 }, stories, Options { budget: 100_000 })
  expect kept(layout) == List.filled(30, 2) + List.filled(30, 1)
}

test "the lesser story is trimmed, whether that takes one long paragraph or several short ones" {
  long = plain([2, 3], 1)
  short = plain([2, 1, 1, 1], 3)
  expect fit(strip(11), [plain([1]), short, long], quick_page).paragraphs[1..]
    == [[:placed, :placed, :placed, :placed], [:placed, :trimmed]]

  expect fit(strip(11), [plain([1]), long, short], each(quick_page, Options {})).paragraphs[1..]
    == [[:placed, :placed], [:placed, :trimmed, :trimmed, :trimmed]]
}

test "a story is trimmed sooner than a less important one is continued" {
  (to_trim, to_continue) = (plain([3, 2], 1), continuable(plain([3, 3])))
  expect fit(strip(13), [plain([1]), to_continue, to_trim], quick_page).paragraphs[1..]
    == [[:placed, :placed], [:placed, :trimmed]]

  expect fit(strip(53), [plain([41]), to_trim, to_continue], quick_page).paragraphs[1..]
    == [[:placed, :trimmed], [:placed, :placed]]
}

test "a story is still trimmed so that a lesser one needn't be continued" {
  lesser = continuable(plain([3, 3]))
  stories = [plain([1]), plain([3, 2], 1), lesser]
  expect fit(Page { columns: 1, rows: 13 }, stories).paragraphs[1..]
    == [[:placed, :trimmed], [:placed, :placed]]
}

test "any number of paragraphs is trimmed sooner than a lesser story is continued" {
  lesser = continuable(plain([3, 9]))
  stories = [plain(List.filled(9, 1), 8), lesser]
  expect kept(fit(Page { columns: 1, rows: 15 }, stories, Options { budget: 20_000 })) == [1, 2]
}
