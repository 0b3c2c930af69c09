import pagefit { Options, fit }
import random
import ./audit { audit }
import ./helpers { random_page, random_story }

test "every layout keeps the rules" (seed: u32, allow_side_by_side_headlines: Bool) {
  var rng = random.new(seed)
  for _ in 0..5 {
    page = random_page(edit rng, 6, 20)
    stories = List.filled_by(1 + rng.below(10), _ => random_story(edit rng, page))
    layout = fit(page, stories, Options { allow_side_by_side_headlines })
    audit(page, stories, layout, allow_side_by_side_headlines)
  }
}
