// What the search prefers, among layouts that all keep the rules. Most pages here offer one choice,
// and are sized so that the other preferences don't decide it. Nothing guarantees these results, so
// the seeds are fixed.
import pagefit { Layout, Options, Page, Story, fit }
import random
import ./drawn { random_story }
import ./helpers { at, blocks, quick_page, strip }
import ./stories { continuable, plain, story_of, with_picture }

fn pictured(layout: Layout) -> List<Int> {
  layout.placements.filter(placed => placed.picture is not none).map(placed => placed.story)
}

test "every story keeps its picture when there's room" {
  stories = List.filled(each(1, 2, 5), with_picture(plain([3]), 2))
  expect pictured(fit(strip(40), stories, Options { budget: each(0, 20_000) })).size == stories.size
}

test "an optional paragraph is trimmed sooner than a picture is dropped" {
  story = Story { ..with_picture(plain([4, 3]), 3), optional_paragraphs: 1 }
  layout = fit(strip(8), [story], quick_page)
  expect pictured(layout) == [0] and layout.paragraphs == [[:placed, :trimmed]]
}

test "with room for one picture, the more important story keeps its own" {
  story = with_picture(plain([3]), 4)
  expect pictured(fit(strip(14), [plain([1]), story, story], quick_page)) == [1]
}

test "a picture is dropped to make room for another story, unless it's needed" {
  story = with_picture(plain([3]), 4)
  brief = plain([3])
  expect blocks(fit(strip(8), [story, brief], quick_page)) == [at(0, 0, 1, 4), at(0, 4, 1, 4)]
  expect blocks(fit(strip(8), [Story { ..story, needs_picture: true }, brief], quick_page))
    == [at(0, 0, 1, 8)]
}

test "a story that leaves a hole beside it goes below one that fills the page's width" {
  stories = [story_of([2], [2]), plain([10]), story_of([2], [14])]
  layout = fit(Page { columns: 2, rows: 24 }, stories, quick_page)
  expect blocks(layout) == [at(0, 0, 2, 2), at(0, 10, 1, 11), at(0, 2, 2, 8)]
  expect layout.holes == [at(1, 10, 1, 11), at(0, 21, 2, 3)]
}

test "stories that are alike run down the page in order of rank" {
  layout = fit(strip(20), List.filled(5, plain([3])), quick_page)
  expect blocks(layout).map(block => block.row) == [0, 4, 8, 12, 16]
}

test "a story goes above a less important one, even if that one has more ink" {
  stories = [story_of([2], [2]), plain([3]), story_of([2], [6])]
  expect blocks(fit(Page { columns: 2, rows: 20 }, stories, quick_page)).map(block => block.row)
    == [0, 2, 6]
}

test "a story is trimmed sooner than a less important one is continued" {
  (to_trim, to_continue) = (plain([3, 2], 1), continuable(plain([3, 3])))
  expect fit(strip(13), [plain([1]), to_continue, to_trim], quick_page).paragraphs[1..]
    == [[:placed, :placed], [:placed, :trimmed]]

  expect fit(strip(53), [plain([41]), to_trim, to_continue], quick_page).paragraphs[1..]
    == [[:placed, :trimmed], [:placed, :placed]]
}

test "the lesser story is trimmed, whether that takes one long paragraph or several short ones" {
  long = plain([2, 3], 1)
  short = plain([2, 1, 1, 1], 3)
  expect fit(strip(11), [plain([1]), short, long], quick_page).paragraphs[1..]
    == [[:placed, :placed, :placed, :placed], [:placed, :trimmed]]

  expect fit(strip(11), [plain([1]), long, short], quick_page).paragraphs[1..]
    == [[:placed, :placed], [:placed, :trimmed, :trimmed, :trimmed]]
}

test "of two stories that are alike, the less important one is trimmed" {
  story = plain([2, 3], 1)
  expect fit(strip(60), [plain([50]), story, story], quick_page).paragraphs[1..]
    == [[:placed, :placed], [:placed, :trimmed]]
}

test "a story runs wide sooner than deep, and at the left" {
  layout = fit(Page { columns: 4, rows: 40 }, [story_of([1, 3], [3])], quick_page)
  expect blocks(layout) == [at(0, 0, 3, 2)]
}

// This has too many layouts to come across a good one by chance, so the walk has to climb to it.
// Further down the ranks, a change of order is worth too little for the walk to be sure to find it.
test "a full page of ten stories starts with the top three, and trims no more than it has to" {
  story = plain([2, 3], 1)
  layout = fit(strip(45), List.filled(10, story), Options { budget: 100_000 })
  from_the_top = layout.placements.sorted_by(placed => placed.block.row).map(placed => placed.story)
  expect layout.held_over == [] and from_the_top[..3] == [0, 1, 2]
  expect layout.paragraphs[0] == [:placed, :placed]
  expect layout.paragraphs.count(fates => fates.has(:trimmed)) == 5
}

test "on a page with room to spare, nothing is cut and no picture is dropped" {
  var rng = random.new(each(0..40))
  page = Page { columns: 4, rows: 150 }
  stories = List.filled_by(6, _ => random_story(edit rng, page))
  layout = fit(page, stories, quick_page)
  for placed in layout.placements {
    story = stories[placed.story]
    widest = story.spans.map(span => span.columns).filter(columns => columns <= 4).max() else 0
    expect (placed.picture is not none) == story.pictures.any(each => each.columns <= widest)
    expect layout.paragraphs[placed.story].all(fate => fate == :placed)
  }
}
