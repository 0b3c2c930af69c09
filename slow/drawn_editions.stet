// Drawn editions of the kinds that take longest are each laid out in time. Run it with
// `stet build slow/drawn_editions.stet -o tmp/drawn && tmp/drawn`.
import pagefit { Options, Story }
import random { Rng }
import ../bench/jobs { Job, newspaper, photos, time_allowed }
import ../tests/stories { story_of, up_to }

// Many pages, and stories with many ways to run, of which only some have room.
fn drawn_long_stories(edit rng: Rng) -> Job {
  var job = newspaper(128, 4 + rng.below(3), 70 + rng.below(70), 0)
  job.stories = List.filled_by(1_000, _ => Story {
    ..story_of(
      up_to(6),
      List.filled_by(15 + rng.below(16), _ => 3 + rng.below(7)),
      headline_rows: 3,
    ),
    optional_paragraphs: rng.below(11),
    pictures: photos,
    needs_picture: rng.chance(0.1),
    continue_after: 1 + rng.below(3),
  })

  job
}

// A few pages, each with hundreds of blocks.
fn drawn_small_ads(edit rng: Rng) -> Job {
  var job = newspaper(3 + rng.below(3), 8 + rng.below(5), 140 + rng.below(60), 0)
  (widest, may_jump) = (1 + rng.below(3), rng.chance(0.5))
  job.stories = List.filled_by(1_500, _ => Story {
    ..story_of(up_to(widest), List.filled_by(2 + rng.below(2), _ => 1 + rng.below(2))),
    optional_paragraphs: rng.below(2),
    continue_after: if may_jump { some(1) } else { none },
  })

  job
}

fn main() -> u8 {
  allowed = time_allowed()
  for seed in 0..12 {
    var rng = random.new(seed)
    job = if seed % 2 == 0 { drawn_small_ads(edit rng) } else { drawn_long_stories(edit rng) }
    for options in [Options { budget: 0 }, Options {}] {
      if job.measure(options).time > allowed {
        Console.print("seed {seed} took longer than {allowed}")
        return 1
      }
    }
  }

  0
}
