import pagefit { Options, fit_edition }
import random
import ./edition_audit { audit_edition }
import ./edition_model { Model }
import ./helpers { random_edition_stories, random_pages }

test "every edition keeps the rules, whatever the budget" (
  seed: u32,
  allow_side_by_side_headlines: Bool,
) {
  set_time_limit(120s)
  var rng = random.new(seed)
  for budget in [0, 30, 400, 3_000] {
    pages = random_pages(edit rng, 4, 4, 16)
    count = 1 + rng.below(12)
    stories = random_edition_stories(edit rng, pages, count)
    edition = fit_edition(pages, stories, Options { budget, allow_side_by_side_headlines })
    expect 0 <= edition.steps <= budget
    audit_edition(
      Model { pages, stories, allows_side_by_side: allow_side_by_side_headlines },
      edition,
    )
  }
}
