// Times the package on pages and editions of several sizes, with the default budget and with none.
import pagefit { Options }
import ./jobs { long_stories, newspaper, single_page, small_ads }

fn main() {
  all = [
    single_page("newsletter", 3, 70, 4),
    single_page("broadsheet", 6, 140, 12),
    single_page("long queue", 6, 140, 10_000),
    single_page("poster", 12, 400, 100),
    single_page("scroll", 6, 5_000, 500),
    newspaper(4, 3, 90, 12),
    newspaper(16, 6, 140, 120),
    newspaper(16, 6, 90, 120),
    newspaper(16, 6, 70, 120),
    newspaper(16, 6, 140, 10_000),
    newspaper(128, 6, 100, 1_000),
    long_stories(),
    small_ads(),
  ]

  for job in all {
    for options in [Options { budget: 0 }, Options {}] { _ = job.measure(options) }
  }
}
