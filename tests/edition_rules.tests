// Drawn editions, checked against every rule by edition_audit.tests.
import pagefit { Options, Page, fit_edition }
import random
import ./drawn { random_edition_stories, random_pages }
import ./edition_audit { audit_edition, parts_of }
import ./edition_model { Model }

test "every edition keeps the rules, whatever the budget" (
  seed: u32,
  allow_side_by_side_headlines: Bool,
) {
  set_time_limit(120s)
  var rng = random.new(seed)
  for budget in [0, 30, 400, 3_000] {
    pages = random_pages(edit rng, 4, 4, 16)
    count = 1 + rng.below(12)
    stories = random_edition_stories(edit rng, pages, count)
    edition = fit_edition(pages, stories, Options { budget, allow_side_by_side_headlines })
    expect 0 <= edition.steps <= budget
    audit_edition(
      Model { pages, stories, allows_side_by_side: allow_side_by_side_headlines },
      edition,
    )
  }
}

test "an edition with spare pages keeps the rules, and is fitted as if none were spare" (
  seed: u32,
) {
  set_time_limit(120s)
  var rng = random.new(seed)
  for budget in [0, 30, 400, 3_000] {
    // Small pages of different sizes are often passed over, which leaves blanks in the middle.
    plain = random_pages(edit rng, 8, 3, 10)
    pages = plain[..1] + plain[1..].map(page => Page { ..page, is_spare: rng.chance(0.7) })
    count = rng.below(7)
    stories = random_edition_stories(edit rng, pages, count)
    model = Model { pages, stories }
    edition = fit_edition(pages, stories, Options { budget })
    audit_edition(model, edition)

    unmarked = fit_edition(plain, stories, Options { budget })
    expect parts_of(model, edition) == parts_of(model, unmarked) and edition.steps == unmarked.steps
  }
}
