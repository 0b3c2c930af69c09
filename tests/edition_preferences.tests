// What an edition's search prefers, among editions that all keep the rules.
import pagefit { Edition, Page, Picture, Story, fit_edition }
import ./helpers { at, quick_edition, rows_by_page, strips }
import ./stories { continuable, plain, story_of, tied }

fn all_tied(stories: [Story], page: Int) -> List<Story> { stories.map(story => tied(story, page)) }

fn kept(edition: Edition) -> List<Int> {
  edition.paragraphs.map(fates => fates.count(fate => fate is :placed(_)))
}

test "an inside page is arranged as it would be alone, however low its stories rank" {
  stories = [story_of([2], [2]), plain([10]), story_of([2], [14])]
  pages = strips([40]) + [Page { columns: 2, rows: 24 }]
  edition = fit_edition(
    pages,
    all_tied(List.filled(20, plain([1])), 0) + all_tied(stories, 1),
    quick_edition,
  )
  expect edition.pages[1].blocks.map(placed => placed.block)
    == [at(0, 0, 2, 2), at(0, 10, 1, 11), at(0, 2, 2, 8)]
}

test "a lesser story is trimmed so that a better one can start earlier" {
  stories = [plain([2]), plain([3])] + all_tied([plain([2, 4], 1)], 0)
  edition = fit_edition(strips([10, 10]), stories, quick_edition)
  expect edition.paragraphs[1..] == [[:placed(0)], [:placed(0), :trimmed]]
}

test "a story isn't continued to bring a lesser one forward, but is to let it run" {
  lead = continuable(plain([3, 5]))
  brief = plain([3])
  expect rows_by_page(fit_edition(strips([10, 10]), [lead, brief], quick_edition))
    == ["0: 0-8", "1: 0-3"]
  expect rows_by_page(fit_edition(strips([10, 10]), [lead] + all_tied([brief], 0), quick_edition))
    == ["0: 0-4, 1: 5-8", "0: 0-6"]
}

test "a story stays trimmed to lead a page, if another could run only below it there" {
  split = Page { columns: 1, rows: 10, notices: [at(0, 4, 1, 1)] }
  stories = [plain([1]), plain([1, 6], 1)] + all_tied([plain([4]), plain([1])], 1)
  expect rows_by_page(fit_edition(strips([2]) + [split] + strips([10]), stories))
    == ["0: 0-1", "1: 0-1, 2: 5-9, 3: 2-3", ""]
}

test "a lesser story loses its picture sooner than a better one is trimmed" {
  lead = plain([2, 3], 1)
  pictured = Story { ..plain([2]), pictures: [Picture { columns: 1, rows: 3 }] }
  expect rows_by_page(fit_edition(strips([9]), [lead, pictured], quick_edition))
    == ["0: 0-5, 1: 6-8"]
}

test "sixteen full pages of 120 stories are cut from the lowest rank up, and run in order" {
  set_time_limit(120s)
  stories = List.filled(120, plain([4, 5], 1))
  edition = fit_edition(strips(List.filled(16, 60)), stories)
  expect kept(edition) == List.filled(72, 2) + List.filled(48, 1)
  expect edition.pages.flat_map(page => page.blocks.map(placed => placed.story)).is_sorted()
}
