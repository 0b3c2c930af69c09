import pagefit { HeldOver, InputError, Layout, Options, Page, Story, fit }
import ./helpers { at, blocks }
import ./stories { plain, story_of }

const small = Page { columns: 2, rows: 10 }

test "a page with no stories is one hole" {
  expect fit(small, [])
    == Layout { placements: [], held_over: [], holes: [at(0, 0, 2, 10)], paragraphs: [], steps: 0 }
}

test "stories fill the page from below the masthead, in order of rank" {
  page = Page { ..small, notices: [at(0, 0, 2, 2)] }
  layout = fit(page, [story_of([2], [4]), story_of([2], [3])])
  expect blocks(layout) == [at(0, 2, 2, 3), at(0, 5, 2, 3)]
  expect layout.holes == [at(0, 8, 2, 2)]
}

test "a story narrows to get past a notice" {
  page = Page { ..small, notices: [at(0, 3, 1, 7)] }
  expect blocks(fit(page, [story_of([1, 2], [8])])) == [at(1, 0, 1, 9)]
}

test "only as much is trimmed as has to be" {
  layout = fit(small, [plain([5, 3, 3, 1], 3)])
  expect layout.paragraphs == [[:placed, :placed, :trimmed, :trimmed]]
}

test "the lead isn't cut just to lift the stories below it, when they all fit whole" {
  lead = plain([5, 150])
  cuttable = each(Story { ..lead, optional_paragraphs: 1 }, Story { ..lead, continue_after: 1 })
  stories = [cuttable] + List.filled(60, plain([1]))
  layout = fit(Page { columns: 1, rows: 280 }, stories, Options { budget: 20_000 })
  expect layout.paragraphs[0] == [:placed, :placed] and layout.holes == [at(0, 276, 1, 4)]
}

test "a story that's too long is continued if it may be, and otherwise held over" {
  long = plain([5, 3, 3, 1], 1)
  layout = fit(small, [long, Story { ..long, continue_after: 1 }])
  expect layout.paragraphs[0].all(fate => fate == :held_over)
  expect layout.paragraphs[1] == [:placed, :placed, :continued, :continued]
  expect layout.held_over == [HeldOver { story: 0, reason: :too_large }]
  expect layout.placements[0].jump_line == at(0, 9, 1, 1)
}

test "headlines run side by side only if that's allowed" {
  stories = [plain([9]), plain([9])]
  expect fit(small, stories).held_over == [HeldOver { story: 1, reason: :no_room }]
  expect blocks(fit(small, stories, Options { allow_side_by_side_headlines: true }))
    == [at(0, 0, 1, 10), at(1, 0, 1, 10)]
}

test "a story may start beside a notice, unless that's above the lead" {
  page = Page { ..small, notices: [at(0, 0, 1, 3)] }
  wide = story_of([2], [4])
  narrow = plain([2])
  expect blocks(fit(page, [narrow, wide])) == [at(1, 0, 1, 3), at(0, 3, 2, 3)]
  expect blocks(fit(page, [wide, narrow])) == [at(0, 3, 2, 3), at(0, 6, 1, 3)]

  layout = fit(page, [wide, wide, narrow])
  expect blocks(layout) == [at(0, 3, 2, 3), at(0, 6, 2, 3)]
  expect layout.held_over == [HeldOver { story: 2, reason: :no_room }]
}

test "the lead starts at the same row whether or not a gap that it can't use is covered" {
  page = Page { ..small, notices: [at(0, 0, each(1, 2), 3)] }
  expect blocks(fit(page, [story_of([2], [4])])) == [at(0, 3, 2, 3)]
}

test "a story that would fit in a hole is held over only if its headline can't clear another's" {
  lead = plain([9])
  expect fit(small, [lead, plain([9])]).holes == [at(1, 0, 1, 10)]
  expect blocks(fit(small, [lead, plain([8])])) == [at(0, 0, 1, 10), at(1, 1, 1, 9)]
}

test "a page that's all notice holds everything over" {
  layout = fit(Page { ..small, notices: [at(0, 0, 2, 10)] }, [plain([1])])
  expect layout.held_over == [HeldOver { story: 0, reason: :too_large }] and layout.holes == []
}

test "input that makes no sense is refused, with a message that says where" {
  expect fit(small, [], Options { budget: -1 }) fails :negative_budget
  expect fit(Page { columns: 0, rows: 1 }, []) fails :bad_page(:bad_size)
  expect fit(small, [plain([1]), plain([0])]) fails :bad_story(1, :bad_paragraph)
  expect "{InputError.bad_page(:bad_notice(2))}"
    == "the page isn't valid: notice 2 is empty or isn't wholly on the page"

  expect "{InputError.bad_story(1, :no_spans)}" == "story 1 isn't valid: it needs at least one span"
}

test "the lead is trimmed to make room for another story, if there's a budget to find that" {
  stories = [Story { ..story_of([2], [6, 4, 6]), optional_paragraphs: 2 }, story_of([2], [6])]
  expect fit(small, stories).paragraphs == [[:placed, :placed, :trimmed], [:placed]]
  expect fit(small, stories, Options { budget: 0 }).paragraphs
    == [[:placed, :placed, :placed], [:held_over]]
}

test "the lead trades width for depth to make room for another story" {
  page = Page { columns: 3, rows: 10 }
  layout = fit(page, [story_of([2, 3], [18]), plain([8])])
  expect blocks(layout) == [at(0, 0, 2, 10), at(2, 1, 1, 9)]
}

test "a story isn't held over for two less important ones that would fill the page better" {
  stories = [story_of([2], [2]), story_of([2], [10]), story_of([2], [6]), story_of([2], [6])]
  expect fit(small, stories).held_over.map(held => held.story) == [2, 3]
}
