// Times the package on pages and editions of several sizes, with the default budget and with none.
import pagefit { Options, Page, Rect }
import random
import ./jobs { Job, long_stories, made_up_story, newspaper, small_ads }

fn measure(name: Str, columns: Int, rows: Int, story_count: Size) {
  var rng = random.new(1)
  masthead = Rect { column: 0, row: 0, columns, rows: 8 }
  advert = Rect { column: columns - 2, row: rows - 20, columns: 2, rows: 20 }
  page = Page { columns, rows, notices: [masthead, advert] }
  stories = List.filled_by(story_count, rank => made_up_story(edit rng, rank))
  for options in [Options { budget: 0 }, Options {}] {
    start = Clock.monotonic()
    layout = pagefit.fit(page, stories, options)
    ms = (Clock.monotonic() - start).ms()
    empty = 100 * layout.holes.sum(hole => hole.area()) / (columns * rows)
    trimmed = layout.paragraphs.sum(fates => fates.count(fate => fate == :trimmed))
    outcome = "{layout.placements.size} of {story_count} placed, {trimmed} paragraphs trimmed"
    Console.print("{name}, budget {options.budget}: {outcome}, {empty}% holes, {ms} ms")
  }
}

fn measure_edition(job: Job) {
  for options in [Options { budget: 0 }, Options {}] { _ = job.measure(options) }
}

fn main() {
  measure("newsletter", 3, 70, 4)
  measure("broadsheet", 6, 140, 12)
  measure("long queue", 6, 140, 10_000)
  measure("poster", 12, 400, 100)
  measure("scroll", 6, 5_000, 500)
  measure_edition(newspaper(4, 3, 90, 12))
  measure_edition(newspaper(16, 6, 140, 120))
  measure_edition(newspaper(16, 6, 90, 120))
  measure_edition(newspaper(16, 6, 70, 120))
  measure_edition(newspaper(16, 6, 140, 10_000))
  measure_edition(newspaper(128, 6, 100, 1_000))
  measure_edition(long_stories())
  measure_edition(small_ads())
}
