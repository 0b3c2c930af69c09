// Times the package on pages and editions of several sizes, with the default budget and with none.
import pagefit { Options, Page, Picture, Rect, Span, Story }
import random { Rng }

const photos: List<Picture> = [Picture { columns: 1, rows: 8 }, Picture { columns: 2, rows: 14 }]

// The more important a story is, the longer it tends to be.
fn made_up_story(edit rng: Rng, rank: Int) -> Story {
  paragraphs = 2 + rng.below(4) + 14 / (rank + 1)
  paragraph_lines = List.filled_by(paragraphs, _ => 4 + rng.below(7))
  widths: List<Int> = if paragraphs > 9 { [2, 3, 4, 5, 6] } else { [1, 2, 3] }
  Story {
    spans: widths.map(columns => Span { columns, headline_rows: 2 + 4 / columns, paragraph_lines }),
    optional_paragraphs: rng.below(paragraphs / 3 + 2),
    pictures: if rng.chance(0.4) { photos } else { [] },
    continue_after: if paragraphs > 8 { some(6) } else { none },
  }
}

fn measure(name: Str, columns: Int, rows: Int, story_count: Size) {
  var rng = random.new(1)
  masthead = Rect { column: 0, row: 0, columns, rows: 8 }
  advert = Rect { column: columns - 2, row: rows - 20, columns: 2, rows: 20 }
  page = Page { columns, rows, notices: [masthead, advert] }
  stories = List.filled_by(story_count, rank => made_up_story(edit rng, rank))
  for options in [Options { budget: 0 }, Options {}] {
    start = Clock.monotonic()
    layout = pagefit.fit(page, stories, options)
    ms = (Clock.monotonic() - start).ms()
    empty = 100 * layout.holes.sum(hole => hole.area()) / (columns * rows)
    trimmed = layout.paragraphs.sum(fates => fates.count(fate => fate == :trimmed))
    outcome = "{layout.placements.size} of {story_count} placed, {trimmed} paragraphs trimmed"
    Console.print("{name}, budget {options.budget}: {outcome}, {empty}% holes, {ms} ms")
  }
}

// The front page has a masthead, and every other page an advert.
fn measure_edition(page_count: Size, columns: Int, rows: Int, story_count: Size) {
  var rng = random.new(1)
  masthead = Rect { column: 0, row: 0, columns, rows: 8 }
  advert = Rect { column: columns - 2, row: rows - 20, columns: 2, rows: 20 }
  pages = List.filled_by(page_count, at => Page {
    columns,
    rows,
    notices: [if at == 0 { masthead } else { advert }],
  })

  stories = List.filled_by(story_count, rank => Story {
    ..made_up_story(edit rng, rank / page_count),
    continue_after: 2,
  })

  for options in [Options { budget: 0 }, Options {}] {
    start = Clock.monotonic()
    edition = pagefit.fit_edition(pages, stories, options)
    ms = (Clock.monotonic() - start).ms()
    placed = story_count - edition.held_over.size
    jumps = edition.pages.sum(page => page.blocks.size) - placed
    empty = 100 * edition.pages.sum(page => page.holes.sum(hole => hole.area()))
      / (page_count * columns * rows)
    trimmed = edition.paragraphs.sum(fates => fates.count(fate => fate == :trimmed))
    outcome = "{placed} of {story_count} placed, {jumps} jumps, {trimmed} paragraphs trimmed"
    Console.print(
      "{page_count} pages of {columns} by {rows}, budget {options.budget}: {outcome}, {empty}% holes, {ms} ms"
    )
  }
}

fn main() {
  measure("newsletter", 3, 70, 4)
  measure("broadsheet", 6, 140, 12)
  measure("long queue", 6, 140, 10_000)
  measure("poster", 12, 400, 100)
  measure("scroll", 6, 5_000, 500)
  measure_edition(4, 3, 90, 12)
  measure_edition(16, 6, 140, 120)
  measure_edition(16, 6, 90, 120)
  measure_edition(16, 6, 70, 120)
  measure_edition(16, 6, 140, 10_000)
  measure_edition(128, 6, 100, 1_000)
}
