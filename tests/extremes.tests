import pagefit { Options, Page, Picture, Span, Story, fit }
import random
import ./audit { audit }
import ./helpers { at, random_story, story_of }

const billion = 1_000_000_000

test "the largest measurements neither overflow nor take long" {
  page = Page { columns: billion, rows: billion, notices: [at(0, 0, billion, billion / 2)] }
  wide = Span {
    columns: billion,
    headline_rows: 1,
    paragraph_lines: [5, billion],
    text_width: billion,
  }

  huge = Span { columns: billion, headline_rows: billion, paragraph_lines: [billion, billion] }
  stories = [
    Story { spans: [huge], pictures: [Picture { columns: billion, rows: billion }] },
    Story { spans: [wide], optional_paragraphs: 1 },
    story_of([billion / 2], [3]),
    story_of([1], [billion / 2 - 8]),
    story_of([billion], [1]),
  ]

  layout = fit(page, stories, Options { budget: 2_000 })
  expect layout.placements[0].block == at(0, billion / 2, billion, 6)
  expect layout.held_over.map(held => held.story) == [0, 4]
}

test "the largest budget isn't spent when there's nothing to search for" {
  layout =
    fit(Page { columns: 1, rows: 2 }, [story_of([1], [1])], Options { budget: Int.max_value() })
  expect layout.steps == 0 and layout.holes == []
}

test "a page of 300 identical briefs is filled exactly" {
  options = Options { budget: 2_000, allow_side_by_side_headlines: true }
  layout = fit(Page { columns: 6, rows: 150 }, List.filled(310, story_of([1], [2])), options)
  expect layout.placements.size == 300 and layout.holes == []
}

test "a crowded page keeps the rules" {
  set_time_limit(120s)
  var rng = random.new(each(0..3))
  page = Page { columns: 6, rows: 60, notices: [at(0, 0, 6, 5), at(2, 20, 2, 9), at(4, 45, 2, 15)] }
  stories = List.filled_by(60, _ => random_story(edit rng, page))
  audit(page, stories, fit(page, stories, Options { budget: 20_000 }), false)
}
