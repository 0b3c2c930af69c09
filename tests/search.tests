// How good the search is. Nothing guarantees these results, so the seeds are fixed.
import pagefit { Layout, Options, Page, Story, fit }
import random
import ./drawn { random_page, random_story }
import ./model { Spot, can_add, lead_spots, spots, spots_with }
import ./stories { plain, story_of }

// Whether each remaining story can be given one of its spots.
fn can_place(page: Page, placed: [Spot], remaining: [List<Spot>]) -> Bool {
  choices = remaining.first() else return true
  choices.any(
    spot => can_add(page, placed, spot, false) and can_place(page, placed + [spot], remaining[1..])
  )
}

// Tries every layout, to find the stories that should run: each one that can be fitted in with the
// more important ones that do.
fn best_choice(page: Page, stories: [Story]) -> List<Int> {
  var chosen = List<Int>(), choices = List<List<Spot>>()
  for rank, story in stories {
    own = if chosen.is_empty() { lead_spots(page, story) } else { spots(page, story) }
    if can_place(page, [], choices + [own]) {
      chosen.push(rank)
      choices.push(own)
    }
  }

  chosen
}

test "on small pages, it runs the same stories as trying every layout does" {
  set_time_limit(120s)
  for seed in 0..300 {
    var rng = random.new(seed)
    page = random_page(edit rng, 4, 12)
    stories = List.filled_by(5, _ => random_story(edit rng, page))
    layout = fit(page, stories, Options { budget: 40_000 })
    expect (seed, layout.placements.map(placed => placed.story))
      == (seed, best_choice(page, stories))
  }
}

fn paragraphs_run(layout: Layout) -> List<Int> {
  layout.placements.map(placed => layout.paragraphs[placed.story].count(fate => fate == :placed))
}

// Returns each placed story's spots for 1 paragraph, for 2 and so on. They have the picture that it
// has in the layout, and continue it just if the layout does.
fn alternatives(page: Page, stories: [Story], layout: Layout) -> List<List<List<Spot>>> {
  layout.placements.map(placed => {
    story = stories[placed.story]
    picture = placed.picture.map(used => story.pictures[used.option])
    count = story.spans[0].paragraph_lines.size
    is_lead = placed.story == layout.placements[0].story
    List.filled_by(count, fewer => {
      is_continued = count - (fewer + 1) > story.optional_paragraphs
      spots_with(page, story, picture, fewer + 1).filter(spot => {
        is_continued == (placed.jump_line is not none)
          and (not is_lead or spot.block.row == placed.block.row)
      })
    })
  })
}

// Tries every layout that runs the same stories as this one, with the same pictures, and continues
// the same ones. Returns how many paragraphs each runs in the best, which has the most of the first
// story, then the most of the second, and so on.
fn best_cuts(page: Page, stories: [Story], layout: Layout) -> List<Int> {
  by_length = alternatives(page, stories, layout)
  var choices = by_length.map(lists => Set.of(lists.flat_map(list => copy list)).keys())
  var best = List<Int>()
  for at, lists in by_length {
    for paragraphs in reverse 1..=lists.size {
      choices[at] = lists[paragraphs - 1]
      if can_place(page, [], choices) {
        best.push(paragraphs)
        break
      }
    }
  }

  best
}

test "on small pages, it runs as much of each story in turn as trying every layout does" {
  set_time_limit(120s)
  for seed in 0..300 {
    var rng = random.new(seed)
    page = random_page(edit rng, 3, 24)
    stories = List.filled_by(4, _ => random_story(edit rng, page))
    layout = fit(page, stories, Options { budget: 40_000 })
    expect (seed, paragraphs_run(layout)) == (seed, best_cuts(page, stories, layout))
  }
}

test "a story that fits once the lead is trimmed runs, however many ahead of it don't fit" {
  set_time_limit(120s)
  lead = Story { ..story_of([3], [30, 21]), optional_paragraphs: 1 }

  // There are enough cells for one of these below the trimmed lead, but not enough rows.
  misfits = List.filled(each(0, 40, 200), plain([14]))
  stories = [lead] + misfits + [story_of([3], [12])]
  layout = fit(Page { columns: 3, rows: 20 }, stories, Options { budget: 100_000 })
  expect layout.placements.map(placed => placed.story) == [0, stories.size - 1]
}

test "the same input gives the same layout" {
  var rng = random.new(each(0..5))
  page = random_page(edit rng, 6, 40)
  stories = List.filled_by(12, _ => random_story(edit rng, page))
  expect fit(page, stories, Options { budget: 5_000 })
    == fit(page, stories, Options { budget: 5_000 })
}
