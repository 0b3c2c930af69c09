// What the benchmark lays out. The scripts in test/ and slow/ time some of it too.
import pagefit { Options, Page, Picture, Rect, Span, Story, fit, fit_edition }
import random { Rng }
import ../tests/stories { story_of, up_to }

// `call` says whether it's laid out by `fit`, which takes only the first page, or by `fit_edition`.
pub data Job { name: Text, pages: List<Page>, stories: List<Story>, call: Call = :edition }

pub type Call = one_page | edition

pub data Outcome { placed: Int, jumps: Int, trimmed: Int, hole_cells: Int, time: Duration }

// Lays out the job, and prints how that went.
pub fn Job.measure(self, options: Options) -> Outcome {
  outcome = match @call {
    :one_page => @fit_page(options)
    :edition => @fit_edition(options)
  }

  Outcome { placed, jumps, trimmed, hole_cells, time } = outcome
  empty = 100 * hole_cells / @pages.sum(page => page.columns * page.rows)
  counts = "{placed} of {@stories.size} placed, {jumps} jumps, {trimmed} paragraphs trimmed"
  Console.print("{@name}, budget {options.budget}: {counts}, {empty}% holes, {time.ms()} ms")
  outcome
}

fn Job.fit_page(self, options: Options) -> Outcome {
  start = Clock.monotonic()
  layout = fit(@pages[0], @stories, options)
  time = Clock.monotonic() - start
  Outcome {
    placed: layout.placements.size,
    jumps: layout.placements.count(placed => placed.jump_line is not none),
    trimmed: layout.paragraphs.sum(fates => fates.count(fate => fate == :trimmed)),
    hole_cells: layout.holes.sum(hole => hole.area()),
    time,
  }
}

fn Job.fit_edition(self, options: Options) -> Outcome {
  start = Clock.monotonic()
  edition = fit_edition(@pages, @stories, options)
  time = Clock.monotonic() - start
  placed = @stories.size - edition.held_over.size
  Outcome {
    placed,
    jumps: edition.pages.sum(page => page.blocks.size) - placed,
    trimmed: edition.paragraphs.sum(fates => fates.count(fate => fate == :trimmed)),
    hole_cells: edition.pages.sum(page => page.holes.sum(hole => hole.area())),
    time,
  }
}

pub const photos: List<Picture> = [
  Picture { columns: 1, rows: 8 },
  Picture { columns: 2, rows: 14 },
]

// The more important a story is, the longer it tends to be.
fn made_up_story(edit rng: Rng, rank: Int) -> Story {
  paragraphs = 2 + rng.below(4) + 14 / (rank + 1)
  paragraph_lines = List.filled_by(paragraphs, _ => 4 + rng.below(7))
  widths: List<Int> = if paragraphs > 9 { [2, 3, 4, 5, 6] } else { [1, 2, 3] }
  Story {
    spans: widths.map(columns => Span { columns, headline_rows: 2 + 4 / columns, paragraph_lines }),
    optional_paragraphs: rng.below(paragraphs / 3 + 2),
    pictures: if rng.chance(0.4) { photos } else { [] },
    continue_after: if paragraphs > 8 { some(6) } else { none },
  }
}

fn masthead(columns: Int) -> Rect { Rect { column: 0, row: 0, columns, rows: 8 } }

fn advert(columns: Int, rows: Int) -> Rect {
  Rect { column: columns - 2, row: rows - 20, columns: 2, rows: 20 }
}

// It has both a masthead and an advert.
pub fn single_page(name: Str, columns: Int, rows: Int, story_count: Size) -> Job {
  var rng = random.new(1)
  Job {
    name,
    pages: [Page { columns, rows, notices: [masthead(columns), advert(columns, rows)] }],
    stories: List.filled_by(story_count, rank => made_up_story(edit rng, rank)),
    call: :one_page,
  }
}

// The front page has a masthead, and every other page an advert.
pub fn newspaper(page_count: Size, columns: Int, rows: Int, story_count: Size) -> Job {
  var rng = random.new(1)
  pages = List.filled_by(page_count, at => Page {
    columns,
    rows,
    notices: [if at == 0 { masthead(columns) } else { advert(columns, rows) }],
  })

  stories = List.filled_by(story_count, rank => Story {
    ..made_up_story(edit rng, rank / page_count),
    continue_after: 2,
  })

  Job { name: "{page_count} pages of {columns} by {rows}", pages, stories }
}

// The time that a large edition may take: three times as long as the largest newspaper takes here,
// or else as it took where the limit was set.
pub fn time_allowed() -> Duration {
  max(newspaper(128, 6, 100, 1_000).measure(Options {}).time, 12s) * 3
}

// Twice as many as fit, each with over a thousand ways to run.
pub fn long_stories() -> Job {
  story = Story {
    ..story_of(up_to(6), List.filled(30, 6), headline_rows: 3),
    optional_paragraphs: 10,
    pictures: photos,
    continue_after: 2,
  }

  Job {
    name: "128 pages of long stories",
    pages: List.filled(128, Page { columns: 6, rows: 100 }),
    stories: List.filled(1_000, story),
  }
}

// They all fit, at nearly 400 to a page, if most are trimmed.
pub fn small_ads() -> Job {
  Job {
    name: "4 pages of small ads",
    pages: List.filled(4, Page { columns: 10, rows: 160 }),
    stories: List.filled(1_500, Story { ..story_of(up_to(2), [2, 2]), optional_paragraphs: 1 }),
  }
}
