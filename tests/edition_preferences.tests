// What an edition's search prefers, among editions that all keep the rules.
import pagefit { Edition, Options, Page, Picture, Story, fit_edition }
import ./helpers { at, rows_by_page, story_of, strips }

const quick = Options { budget: 40_000 }

fn tied(stories: [Story], page: Int) -> List<Story> {
  stories.map(story => Story { ..story, start_page: page })
}

fn kept(edition: Edition) -> List<Int> {
  edition.paragraphs.map(fates => fates.count(fate => fate is :placed(_)))
}

test "an inside page is arranged as it would be alone, however low its stories rank" {
  stories = [story_of([2], [2]), story_of([1], [10]), story_of([2], [14])]
  pages = strips([40]) + [Page { columns: 2, rows: 24 }]
  edition =
    fit_edition(pages, tied(List.filled(20, story_of([1], [1])), 0) + tied(stories, 1), quick)
  expect edition.pages[1].blocks.map(placed => placed.block)
    == [at(0, 0, 2, 2), at(0, 10, 1, 11), at(0, 2, 2, 8)]
}

test "a lesser story is trimmed so that a better one can start earlier" {
  stories = [story_of([1], [2]), story_of([1], [3])]
    + tied([Story { ..story_of([1], [2, 4]), optional_paragraphs: 1 }], 0)
  edition = fit_edition(strips([10, 10]), stories, quick)
  expect edition.paragraphs[1..] == [[:placed(0)], [:placed(0), :trimmed]]
}

test "a story isn't continued to bring a lesser one forward, but is to let it run" {
  lead = Story { ..story_of([1], [3, 5]), continue_after: 1 }
  brief = story_of([1], [3])
  expect rows_by_page(fit_edition(strips([10, 10]), [lead, brief], quick)) == ["0: 0-8", "1: 0-3"]
  expect rows_by_page(fit_edition(strips([10, 10]), [lead] + tied([brief], 0), quick))
    == ["0: 0-4, 1: 5-8", "0: 0-6"]
}

test "a story stays trimmed to lead a page, if another could run only below it there" {
  split = Page { columns: 1, rows: 10, notices: [at(0, 4, 1, 1)] }
  stories = [story_of([1], [1]), Story { ..story_of([1], [1, 6]), optional_paragraphs: 1 }]
    + tied([story_of([1], [4]), story_of([1], [1])], 1)
  expect rows_by_page(fit_edition(strips([2]) + [split] + strips([10]), stories))
    == ["0: 0-1", "1: 0-1, 2: 5-9, 3: 2-3", ""]
}

test "a lesser story loses its picture sooner than a better one is trimmed" {
  lead = Story { ..story_of([1], [2, 3]), optional_paragraphs: 1 }
  pictured = Story { ..story_of([1], [2]), pictures: [Picture { columns: 1, rows: 3 }] }
  expect rows_by_page(fit_edition(strips([9]), [lead, pictured], quick)) == ["0: 0-5, 1: 6-8"]
}

test "sixteen full pages of 120 stories are cut from the lowest rank up, and run in order" {
  set_time_limit(120s)
  stories = List.filled(120, Story { ..story_of([1], [4, 5]), optional_paragraphs: 1 })
  edition = fit_edition(strips(List.filled(16, 60)), stories)
  expect kept(edition) == List.filled(72, 2) + List.filled(48, 1)
  expect edition.pages.flat_map(page => page.blocks.map(placed => placed.story)).is_sorted()
}
