// How good an edition's search is. Nothing guarantees these results, so the seeds are fixed.
import pagefit { Options, fit_edition }
import random
import ./drawn { random_edition_stories, random_pages }
import ./edition_audit { parts_of }
import ./edition_model { Model, Part }

// What the search aims for, in order, for one story. More is better in each: a picture, paragraphs,
// an early start, paragraphs before the jump, and a near landing.
fn score(own: [Part]) -> List<Int> {
  (start, last) = (own[0], own[own.size - 1])
  [Int(start.picture is not none), last.end, -start.page, start.end, -last.page]
}

// Whether each remaining story can be given one of its runs.
fn can_place(model: Model, ahead: [Part], remaining: [List<List<Part>>]) -> Bool {
  choices = remaining.first() else return true
  choices.any(run => {
    left =
      remaining[1..].map(runs => runs.filter(other => other.all(part => model.has_room(run, part))))
    not left.any(runs => runs.is_empty())
      and model.is_rightly_placed(ahead, run)
      and can_place(model, ahead + run, left)
  })
}

// Tries every edition, and returns the stories that run in the best, each with its score.
fn best_scores(model: Model) -> List<(Int, List<Int>)> {
  var choices = List<List<List<Part>>>(), best = List<(Int, List<Int>)>()
  for story in 0..model.stories.size {
    choices.push(model.runs([], story))
    if not can_place(model, [], choices) { _ = choices.pop() }
  }

  for at in 0..choices.size {
    runs = choices[at]
    for wanted in reverse Set.of(runs.map(run => score(run))).keys().sorted() {
      choices[at] = runs.filter(run => score(run) == wanted)
      if can_place(model, [], choices) {
        best.push((runs[0][0].story, wanted))
        break
      }
    }
  }

  best
}

fn found_scores(model: Model, budget: Int) -> List<(Int, List<Int>)> {
  parts = parts_of(model, fit_edition(model.pages, model.stories, Options { budget }))
  stories = Set.of(parts.map(part => part.story)).keys().sorted()
  stories.map(story => (story, score(parts.filter(part => part.story == story))))
}

test "on small editions, it does as well by each story in turn as trying every edition does" {
  set_time_limit(120s)
  for seed in 0..200 {
    var rng = random.new(seed)
    pages = random_pages(edit rng, 3, 2, 12)
    stories = random_edition_stories(edit rng, pages, 5)
    model = Model { pages, stories }
    expect (seed, found_scores(model, 40_000)) == (seed, best_scores(model))
  }
}

test "a minor story gives up the front page to a better one whose jump can be made to land" {
  var rng = random.new(3034)
  pages = random_pages(edit rng, 4, 1, 16)
  stories = random_edition_stories(edit rng, pages, 6)
  model = Model { pages, stories }
  expect found_scores(model, 40_000) == best_scores(model)
}
