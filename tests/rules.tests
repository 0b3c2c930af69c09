// Drawn pages, checked against every rule by audit.tests.
import pagefit { Options, Page, Story, fit }
import random
import ./audit { audit }
import ./drawn { random_page, random_story }
import ./stories { story_of }

test "every layout keeps the rules, whatever the budget" (
  seed: u32,
  allow_side_by_side_headlines: Bool,
) {
  var rng = random.new(seed)
  for budget in [0, 7, 50, 400, 3_000] {
    page = random_page(edit rng, 6, 20)
    stories = List.filled_by(1 + rng.below(10), _ => random_story(edit rng, page))
    layout = fit(page, stories, Options { budget, allow_side_by_side_headlines })
    expect 0 <= layout.steps <= budget
    audit(page, stories, layout, allow_side_by_side_headlines)
  }
}

// The more stories there are below a long paragraph, the more the search gains by cutting it.
test "a page of a few long stories and many briefs keeps the rules" (seed: u32) {
  var rng = random.new(seed)
  columns = 1 + rng.below(3)
  var stories = List.filled_by(1 + rng.below(2), _ => Story {
    ..story_of([1 + rng.below(columns)], [2, 1 + rng.below(40), 1 + rng.below(40)]),
    optional_paragraphs: rng.below(3),
    continue_after: if rng.chance(0.5) { some(1) } else { none },
  })

  stories += List.filled_by(10 + rng.below(15), _ => story_of([1 + rng.below(columns)], [1]))
  page = Page { columns, rows: 60 + rng.below(60) }
  audit(page, stories, fit(page, stories, Options { budget: 2_000 }), false)
}
