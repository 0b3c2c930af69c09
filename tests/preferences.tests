// What the search prefers, among layouts that all keep the rules. Most pages here offer one choice,
// and are sized so that the other preferences don't decide it. Nothing guarantees these results, so
// the seeds are fixed.
import pagefit { Layout, Options, Page, Picture, Rect, Story }
import random
import ./helpers { at, random_story, story_of }

fn fit(page: Page, stories: [Story], budget: Int = 20_000) -> Layout {
  pagefit.fit(page, stories, Options { budget })
}

fn blocks(layout: Layout) -> List<Rect> { layout.placements.map(placed => placed.block) }

fn pictured(layout: Layout) -> List<Int> {
  layout.placements.filter(placed => placed.picture is not none).map(placed => placed.story)
}

fn with_picture(take story: Story, rows: Int) -> Story {
  Story { ..story, pictures: [Picture { columns: 1, rows }] }
}

fn strip(rows: Int) -> Page { Page { columns: 1, rows } }

test "every story keeps its picture when there's room" {
  stories = List.filled(each(1, 2, 5), with_picture(story_of([1], [3]), 2))
  expect pictured(fit(strip(40), stories, each(0, 20_000))).size == stories.size
}

test "an optional paragraph is trimmed sooner than a picture is dropped" {
  story = Story { ..with_picture(story_of([1], [4, 3]), 3), optional_paragraphs: 1 }
  layout = fit(strip(8), [story])
  expect pictured(layout) == [0] and layout.paragraphs == [[:placed, :trimmed]]
}

test "with room for one picture, the more important story keeps its own" {
  story = with_picture(story_of([1], [3]), 4)
  expect pictured(fit(strip(14), [story_of([1], [1]), story, story])) == [1]
}

test "a picture is dropped to make room for another story, unless it's needed" {
  story = with_picture(story_of([1], [3]), 4)
  brief = story_of([1], [3])
  expect blocks(fit(strip(8), [story, brief])) == [at(0, 0, 1, 4), at(0, 4, 1, 4)]
  expect blocks(fit(strip(8), [Story { ..story, needs_picture: true }, brief])) == [at(0, 0, 1, 8)]
}

test "a story that leaves a hole beside it goes below one that fills the page's width" {
  stories = [story_of([2], [2]), story_of([1], [10]), story_of([2], [14])]
  layout = fit(Page { columns: 2, rows: 24 }, stories)
  expect blocks(layout) == [at(0, 0, 2, 2), at(0, 10, 1, 11), at(0, 2, 2, 8)]
  expect layout.holes == [at(1, 10, 1, 11), at(0, 21, 2, 3)]
}

test "stories that are alike run down the page in order of rank" {
  layout = fit(strip(20), List.filled(5, story_of([1], [3])))
  expect blocks(layout).map(block => block.row) == [0, 4, 8, 12, 16]
}

test "a story goes above a less important one, even if that one has more ink" {
  stories = [story_of([2], [2]), story_of([1], [3]), story_of([2], [6])]
  expect blocks(fit(Page { columns: 2, rows: 20 }, stories)).map(block => block.row) == [0, 2, 6]
}

test "a story is trimmed sooner than a less important one is continued" {
  trimmable = Story { ..story_of([1], [3, 2]), optional_paragraphs: 1 }
  continuable = Story { ..story_of([1], [3, 3]), continue_after: 1 }
  expect fit(strip(13), [story_of([1], [1]), continuable, trimmable]).paragraphs[1..]
    == [[:placed, :placed], [:placed, :trimmed]]

  expect fit(strip(53), [story_of([1], [41]), trimmable, continuable]).paragraphs[1..]
    == [[:placed, :trimmed], [:placed, :placed]]
}

test "the lesser story is trimmed, whether that takes one long paragraph or several short ones" {
  long = Story { ..story_of([1], [2, 3]), optional_paragraphs: 1 }
  short = Story { ..story_of([1], [2, 1, 1, 1]), optional_paragraphs: 3 }
  expect fit(strip(11), [story_of([1], [1]), short, long]).paragraphs[1..]
    == [[:placed, :placed, :placed, :placed], [:placed, :trimmed]]

  expect fit(strip(11), [story_of([1], [1]), long, short]).paragraphs[1..]
    == [[:placed, :placed], [:placed, :trimmed, :trimmed, :trimmed]]
}

test "of two stories that are alike, the less important one is trimmed" {
  story = Story { ..story_of([1], [2, 3]), optional_paragraphs: 1 }
  expect fit(strip(60), [story_of([1], [50]), story, story]).paragraphs[1..]
    == [[:placed, :placed], [:placed, :trimmed]]
}

test "a story runs wide sooner than deep, and at the left" {
  layout = fit(Page { columns: 4, rows: 40 }, [story_of([1, 3], [3])])
  expect blocks(layout) == [at(0, 0, 3, 2)]
}

// This has too many layouts to come across a good one by chance, so the walk has to climb to it.
// Further down the ranks, a change of order is worth too little for the walk to be sure to find it.
test "a full page of ten stories starts with the top three, and trims no more than it has to" {
  story = Story { ..story_of([1], [2, 3]), optional_paragraphs: 1 }
  layout = fit(strip(45), List.filled(10, story), 100_000)
  from_the_top = layout.placements.sorted_by(placed => placed.block.row).map(placed => placed.story)
  expect layout.held_over == [] and from_the_top[..3] == [0, 1, 2]
  expect layout.paragraphs[0] == [:placed, :placed]
  expect layout.paragraphs.count(fates => fates.has(:trimmed)) == 5
}

test "on a page with room to spare, nothing is cut and no picture is dropped" {
  var rng = random.new(each(0..40))
  page = Page { columns: 4, rows: 150 }
  stories = List.filled_by(6, _ => random_story(edit rng, page))
  layout = fit(page, stories)
  for placed in layout.placements {
    story = stories[placed.story]
    widest = story.spans.map(span => span.columns).filter(columns => columns <= 4).max() else 0
    expect (placed.picture is not none) == story.pictures.any(each => each.columns <= widest)
    expect layout.paragraphs[placed.story].all(fate => fate == :placed)
  }
}
