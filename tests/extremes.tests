// The largest measurements, budgets and crowds.
import pagefit { Options, Page, Picture, Rect, Span, Story, fit, fit_edition }
import random { Rng }
import ./audit { audit }
import ./drawn { random_edition_stories, random_page, random_story }
import ./edition_audit { audit_edition }
import ./edition_model { Model }
import ./helpers { at }
import ./stories { plain, story_of }

const billion = 1_000_000_000

// A span with as many text columns as it may have.
fn finest(columns: Int, take paragraph_lines: List<Int>) -> Span {
  Span { columns, headline_rows: 1, paragraph_lines, text_width: columns / 1_000 }
}

test "the largest measurements neither overflow nor take long" {
  page = Page { columns: billion, rows: billion, notices: [at(0, 0, billion, billion / 2)] }
  wide = Span {
    columns: billion,
    headline_rows: 1,
    paragraph_lines: [5, billion],
    text_width: billion,
  }

  huge = Span { ..finest(billion, [billion, billion]), headline_rows: billion }
  stories = [
    Story { spans: [huge], pictures: [Picture { columns: billion, rows: billion }] },
    Story { spans: [wide], optional_paragraphs: 1 },
    Story { spans: [finest(billion / 2, [3])] },
    plain([billion / 2 - 8]),
    Story { spans: [finest(billion, [1])] },
  ]

  layout = fit(page, stories, Options { budget: 2_000 })
  expect layout.placements[0].block == at(0, billion / 2, billion, 6)
  expect layout.held_over.map(held => held.story) == [0, 4]
}

test "the largest budget isn't spent when there's nothing to search for" {
  layout = fit(Page { columns: 1, rows: 2 }, [plain([1])], Options { budget: Int.max_value() })
  expect layout.steps == 0 and layout.holes == []
}

test "a page of 300 identical briefs is filled exactly" {
  options = Options { budget: 2_000, allow_side_by_side_headlines: true }
  layout = fit(Page { columns: 6, rows: 150 }, List.filled(310, plain([2])), options)
  expect layout.placements.size == 300 and layout.holes == []
}

// This fails by running out of time, if stories that don't fit set off work that isn't counted.
test "with no budget, a long queue behind a full page doesn't take long" {
  // The last column stays empty, so by area alone there's always room for another story.
  page = Page { columns: 7, rows: 900 }
  options = Options { budget: 0, allow_side_by_side_headlines: true }
  expect fit(page, List.filled(3_000, story_of([2], [4])), options).placements.size == 900
}

test "a crowded page keeps the rules" {
  set_time_limit(120s)
  var rng = random.new(each(0..3))
  page = Page { columns: 6, rows: 60, notices: [at(0, 0, 6, 5), at(2, 20, 2, 9), at(4, 45, 2, 15)] }
  stories = List.filled_by(60, _ => random_story(edit rng, page))
  audit(page, stories, fit(page, stories, Options { budget: 20_000 }), false)
}

fn tiny_or_huge(edit rng: Rng, limit: Int = billion) -> Int {
  sizes = [1, 2, 3, limit / 3, limit / 2, limit - 1, limit]
  sizes[rng.below(sizes.size)].clamp(1, limit)
}

fn extreme_story(edit rng: Rng) -> Story {
  paragraphs = 1 + rng.below(3)
  var story = Story { spans: [], optional_paragraphs: rng.below(paragraphs + 1) }
  for _ in 0..=rng.below(3) {
    text_columns = if rng.chance(0.9) { 1 + rng.below(3) } else { tiny_or_huge(edit rng, 1_000) }
    text_width = tiny_or_huge(edit rng, billion / text_columns)
    story.spans.push(Span {
      columns: text_columns * text_width,
      headline_rows: tiny_or_huge(edit rng) - rng.below(2),
      paragraph_lines: List.filled_by(paragraphs, _ => tiny_or_huge(edit rng)),
      text_width,
    })
  }

  for _ in 0..rng.below(3) {
    story.pictures.push(Picture { columns: tiny_or_huge(edit rng), rows: tiny_or_huge(edit rng) })
  }

  if rng.chance(0.3) {
    story.continue_after = if rng.chance(0.8) { 1 } else { Int.max_value() }
  }

  story
}

fn extreme_page(edit rng: Rng) -> Page {
  columns = tiny_or_huge(edit rng)
  rows = tiny_or_huge(edit rng)
  notice = at(0, 0, tiny_or_huge(edit rng, columns), tiny_or_huge(edit rng, rows))
  Page { columns, rows, notices: [Rect { ..notice, row: (rows - notice.rows) * rng.below(2) }] }
}

// The proofs say nothing about a call that panics or never ends.
test "any mix of tiny and huge measurements is laid out, and every cell is accounted for" (
  seed: u32,
) {
  var rng = random.new(seed)
  for budget in [0, 30, 1_000] {
    page = extreme_page(edit rng)
    layout = fit(page, List.filled_by(12, _ => extreme_story(edit rng)), Options { budget })
    rects = page.notices + layout.holes + layout.placements.map(placed => placed.block)
    expect rects.sum(rect => rect.columns * rect.rows) == page.columns * page.rows
  }
}

test "any mix of tiny and huge measurements makes an edition" (seed: u32) {
  var rng = random.new(seed)
  for budget in [0, 200, 2_000] {
    pages = List.filled_by(1 + rng.below(4), _ => extreme_page(edit rng))
    var stories = List.filled_by(12, _ => extreme_story(edit rng))
    for edit story in stories {
      story.spans[0].jump_headline_rows = tiny_or_huge(edit rng) - rng.below(2)
    }

    for index, laid in fit_edition(pages, stories, Options { budget }).pages {
      rects = pages[index].notices + laid.holes + laid.blocks.map(placed => placed.block)
      expect rects.sum(rect => rect.area()) == pages[index].columns * pages[index].rows
    }
  }
}

test "an edition may have more cells than an Int can count" {
  pages = List.filled(12, Page { columns: billion, rows: billion })
  span = Span {
    columns: billion,
    headline_rows: 0,
    paragraph_lines: [billion / 2, billion / 2],
    text_width: billion,
  }

  stories = List.filled(14, Story { spans: [span], optional_paragraphs: 1 })
  edition = fit_edition(pages, stories, Options { budget: 20_000 })
  expect edition.held_over == [] and edition.paragraphs.count(fates => fates.has(:trimmed)) == 4
}

test "the largest budget isn't spent on an edition with nothing to search for" {
  stories = List.filled(each(0, 1), plain([1]))
  expect fit_edition([Page { columns: 1, rows: 2 }], stories, Options {
    budget: Int.max_value(),
  }).steps == 0
}

test "a crowded edition of 16 pages and 120 stories keeps the rules" {
  set_time_limit(120s)
  var rng = random.new(each(0..2))
  pages = List.filled_by(16, _ => random_page(edit rng, 4, 20))
  stories = random_edition_stories(edit rng, pages, 120)
  audit_edition(Model { pages, stories }, fit_edition(pages, stories, Options { budget: 100_000 }))
}
