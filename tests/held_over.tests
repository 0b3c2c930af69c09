// Which stories run, and what the others give up to let them (rule 6).
import pagefit { HeldOver, Options, Page, Picture, Story, fit, fit_edition }
import ./helpers { at, blocks, quick_edition, rows_by_page, strips, two_by_ten }
import ./stories { all_tied, continuable, plain, story_of }

test "a page that's all notice holds everything over" {
  layout = fit(Page { ..two_by_ten, notices: [at(0, 0, 2, 10)] }, [plain([1])])
  expect layout.held_over == [HeldOver { story: 0, reason: :too_large }] and layout.holes == []
}

test "a story that's too long is continued if it may be, and otherwise held over" {
  long = plain([5, 3, 3, 1], 1)
  layout = fit(two_by_ten, [long, Story { ..long, continue_after: 1 }])
  expect layout.paragraphs[0].all(fate => fate == :held_over)
  expect layout.paragraphs[1] == [:placed, :placed, :continued, :continued]
  expect layout.held_over == [HeldOver { story: 0, reason: :too_large }]
  expect layout.placements[0].jump_line == at(0, 9, 1, 1)
}

test "the lead is trimmed to make room for another story, if there's a budget to find that" {
  stories = [Story { ..story_of([2], [6, 4, 6]), optional_paragraphs: 2 }, story_of([2], [6])]
  expect fit(two_by_ten, stories).paragraphs == [[:placed, :placed, :trimmed], [:placed]]
  expect fit(two_by_ten, stories, Options { budget: 0 }).paragraphs
    == [[:placed, :placed, :placed], [:held_over]]
}

test "the lead trades width for depth to make room for another story" {
  page = Page { columns: 3, rows: 10 }
  layout = fit(page, [story_of([2, 3], [18]), plain([8])])
  expect blocks(layout) == [at(0, 0, 2, 10), at(2, 1, 1, 9)]
}

test "a story isn't held over for two less important ones that would fill the page better" {
  stories = [story_of([2], [2]), story_of([2], [10]), story_of([2], [6]), story_of([2], [6])]
  expect fit(two_by_ten, stories).held_over.map(held => held.story) == [2, 3]
}

test "a story isn't cut to bring lesser ones forward, but is to let them run" {
  lead = Story {
    ..plain([3, 4]),
    optional_paragraphs: 1,
    pictures: [Picture { columns: 1, rows: 4 }],
  }

  stories = [lead, plain([3]), plain([3])]
  roomy = fit_edition(strips([12, 12]), stories)
  expect rows_by_page(roomy) == ["0: 0-11", "1: 0-3, 2: 4-7"]
  expect roomy.paragraphs[0] == [:placed(0), :placed(0)]
    and roomy.pages[0].blocks[0].picture is not none

  full = fit_edition(strips([12]), stories)
  expect full.held_over == [] and full.paragraphs[0] == [:placed(0), :trimmed]
  expect full.pages[0].blocks[0].picture is none
}

test "a story isn't continued to bring a lesser one forward, but is to let it run" {
  lead = continuable(plain([3, 5]))
  brief = plain([3])
  expect rows_by_page(fit_edition(strips([10, 10]), [lead, brief], quick_edition))
    == ["0: 0-8", "1: 0-3"]
  expect rows_by_page(fit_edition(strips([10, 10]), [lead] + all_tied([brief], 0), quick_edition))
    == ["0: 0-4, 1: 5-8", "0: 0-6"]
}
