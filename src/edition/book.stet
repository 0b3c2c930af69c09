// An edition's pages and stories, and the ways in which each story can run.
import ../claims/depth { Setting, fits_in, needs_jump_line, rest_fits_in }
import ../claims/edition/courses { Course, could_land_alone, could_run_by_itself }
import ../claims/input { has_valid_jump_headlines, is_valid_page, is_valid_story }
import ../claims/spots { Spot }
import ../page { Page }
import ../shape { Least, Shape, continuations_of, openings_of, shapes_of, stand_for_rest }
import ../sheet { Sheet }
import ../story { Story }

part proofs/book

// The shapes that a story can take with a jump after a given number of paragraphs, or with no jump.
pub data Way { jump_after: Int?, starts: List<Shape>, rests: List<Shape> }

// What its first block has to run, for the whole story to run this much.
pub fn Way.least_at_start(self, whole: Least) -> Least {
  if @jump_after is none { whole } else { Least { ..whole, paragraphs: 1 } }
}

// Which stories a search may continue, of those whose editor allowed it.
pub type Jumps = for_any | only_for(Set<Int>)

fn Jumps.allow(self, story: Int) -> Bool {
  match self {
    :for_any => true
    :only_for(stories) => stories.has(story)
  }
}

// All that stays the same while an edition is laid out.
pub type Book {
  pub readonly pages: [Page],
  pub readonly stories: [Story],
  // Each story's ways, with no jump and then from the latest jump back. A shape may be too large
  // for some of the pages.
  pub readonly ways: List<List<Way>>,
  // The cells that the notices leave on each page.
  pub readonly free_cells: List<Int>,
  pub readonly keeps_headlines_apart: Bool,
}
  claim every page in @pages { is_valid_page(page) }
  claim every story in @stories { is_valid_story(story) }
  claim @ways.size == @stories.size and every rank, story in @stories {
    every way in @ways[rank] { way.suits(story) }
  }

  claim every ways in @ways { start_unbroken(ways) }

  claim every rank, story in @stories {
    every course: Course {
      if could_run_by_itself(@pages, story, course) {
        any way in @ways[rank] { way.stands_for(story, course) }
      }
    }
  }

  claim every rank, story in @stories {
    every way in @ways[rank] {
      every page in @pages { way.has_every_landing(story, page) }
    }
  }

pub fn Book.new(pages: [Page], stories: [Story], keeps_headlines_apart: Bool) -> Book {
  proved require every page in pages { is_valid_page(page) }
  proved require every story in stories {
    is_valid_story(story) and has_valid_jump_headlines(story)
  }

  claim result.pages == pages and result.stories == stories
  claim result.keeps_headlines_apart == keeps_headlines_apart

  var largest = Page { columns: 0, rows: 0 }
  for at, page in pages {
    invariant every done in pages[..at] {
      done.columns <= largest.columns and done.rows <= largest.rows
    }

    largest.columns = max(largest.columns, page.columns)
    largest.rows = max(largest.rows, page.rows)
  }

  ways = stories.map(story => ways_of(story, largest))
  prove every rank, story in stories {
    every way in ways[rank] {
      every page in pages { way.has_every_landing(story, page) }
    }
  } by {
    smaller_page_is_covered(way, story, largest, page)
  }

  Book {
    pages,
    stories,
    ways,
    free_cells: pages.map(page => page.free_cells()),
    keeps_headlines_apart,
  }
}

fn ways_of(story: Story, page: Page) -> List<Way> {
  proved require is_valid_story(story) and has_valid_jump_headlines(story)
  claim start_unbroken(result) and every way in result { way.suits(story) }
  claim every way in result { way.has_every_rest(story, page) }

  claim every course: Course {
    if is_sized_for(story, course, page) {
      any way in result { way.stands_for(story, course) }
    }
  }

  unbroken = shapes_of(story, page).filter(shape => not story.is_continued_after(shape.paragraphs))
  var ways: List<Way> = [Way { jump_after: none, starts: unbroken, rests: [] }]
  for kept in reverse 1..story.fewest_to_finish() {
    invariant every course: Course {
      if is_sized_for(story, course, page) and course.spot.setting.paragraphs >= kept {
        any way in ways { way.stands_for(story, course) }
      }
    }

    if not story.may_stop_after(kept) { continue }
    starts = openings_of(story, kept, page)
    if starts.is_empty() { continue }
    rests = continuations_of(story, kept, page)
    if not rests.is_empty() { ways.push(Way { jump_after: kept, starts, rests }) }
  }

  ways
}

pub fn Book.way(self, story: Int, jump_after: Int?) -> read Way? {
  @ways[story].first_where(way => way.jump_after == jump_after)
}

// Returns the ways that are open to a story in a search. Each has the same position as in `ways`.
pub fn Book.open_ways(self, story: Int, jumps: Jumps) -> [Way] {
  claim result.size <= @ways[story].size and every at, way in @ways[story] {
    result.get(at) == if way.jump_after is none or jumps.allow(story) { some(way) } else { none }
  }

  claim if jumps is :for_any { result == @ways[story] }

  if jumps.allow(story) { @ways[story] } else { @ways[story][..1] }
}

pub fn Book.sheet(self, page: Int, top_row: Int) -> Sheet {
  Sheet { page: @pages[page], top_row, keeps_headlines_apart: @keeps_headlines_apart }
}
