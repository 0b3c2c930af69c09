// Letting stories be continued shouldn't get fewer of them run.
import pagefit { Options, Page, Picture, Story, fit_edition }
import random { Rng }
import ./helpers { at }
import ./stories { story_of, up_to }

test "eight pages run 155 stories, whether or not they may be continued" {
  set_time_limit(120s)
  story = Story {
    ..story_of(up_to(6), [6, 6, 6, 6], headline_rows: 3),
    continue_after: each(none, some(2)),
  }

  pages = List.filled(8, Page { columns: 6, rows: 100 })
  expect 179 - fit_edition(pages, List.filled(179, story)).held_over.size >= 155
}

test "two pages run 44 stories, whether or not they may be continued" {
  set_time_limit(120s)
  story = Story {
    ..story_of(up_to(3), [4, 4, 4, 4], headline_rows: 3),
    continue_after: each(none, some(2)),
  }

  pages = List.filled(2, Page { columns: 5, rows: 90 })
  expect 48 - fit_edition(pages, List.filled(48, story)).held_over.size >= 44
}

// Two to six pages with a masthead and adverts, and stories with half as much again as they hold.
fn overfull(edit rng: Rng) -> (List<Page>, List<Story>) {
  (columns, rows) = (3 + rng.below(3), 50 + rng.below(40))
  pages = List.filled_by(2 + rng.below(5), number => Page {
    columns,
    rows,
    notices: [if number == 0 { at(0, 0, columns, 8) } else { at(columns - 2, rows - 20, 2, 20) }],
  })

  stories = List.filled_by(pages.size * columns * rows / 20, _ => Story {
    ..story_of(up_to(3), List.filled_by(3 + rng.below(5), _ => 3 + rng.below(6)), headline_rows: 3),
    optional_paragraphs: rng.below(2),
    pictures: if rng.chance(0.2) { [Picture { columns: 1, rows: 8 }] } else { [] },
  })

  (pages, stories)
}

// Whether each story runs, so that the better of two sets is the greater.
fn running(pages: [Page], stories: [Story], budget: Int) -> List<Bool> {
  fit_edition(pages, stories, Options { budget }).paragraphs.map(fates => fates[0] != :held_over)
}

// This is only an aim, so the seeds are fixed.
test "over many overfull editions, jumps run a better set at least as often as a worse one" {
  set_time_limit(120s)
  budget = each(0, 5_000, 100_000)
  var better = 0, worse = 0
  for seed in 0..30 {
    var rng = random.new(seed)
    (pages, stories) = overfull(edit rng)
    unbroken = running(pages, stories, budget)
    continued = running(pages, stories.map(story => Story { ..story, continue_after: 2 }), budget)
    expect unbroken.has(false)
    better += Int(continued > unbroken)
    worse += Int(continued < unbroken)
  }

  expect better >= worse
}
