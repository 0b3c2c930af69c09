import pagefit { Options, fit }
import random
import ./audit { audit }
import ./helpers { random_page, random_story }

test "every layout keeps the rules, whatever the budget" (
  seed: u32,
  allow_side_by_side_headlines: Bool,
) {
  var rng = random.new(seed)
  for budget in [0, 7, 50, 400, 3_000] {
    page = random_page(edit rng, 6, 20)
    stories = List.filled_by(1 + rng.below(10), _ => random_story(edit rng, page))
    layout = fit(page, stories, Options { budget, allow_side_by_side_headlines })
    expect 0 <= layout.steps <= budget
    audit(page, stories, layout, allow_side_by_side_headlines)
  }
}
