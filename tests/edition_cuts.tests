// Which stories are cut in an edition, and how far (rules 3 and 8).
import pagefit { Edition, Story, fit_edition }
import ./helpers { budgets, held, quick_edition, rows_by_page, strips, with_spares }
import ./stories { all_tied, jumper, plain }

test "a story runs whole on a later page sooner than it's trimmed" {
  stories = [plain([5]), plain([3, 3], 1)]
  expect rows_by_page(fit_edition(strips([10, 10]), stories, each(budgets))) == ["0: 0-5", "1: 0-6"]
}

test "a story is continued sooner than trimmed, but never with only its optional paragraphs" {
  (pages, options) = (with_spares([10, 10]), each(budgets))
  continued = fit_edition(pages, [Story { ..jumper(), optional_paragraphs: 1 }], options)
  expect rows_by_page(continued) == ["0: 0-5", "0: 0-9"]
  expect continued.paragraphs == [[:placed(0), :placed(1), :placed(1)]]

  trimmed = fit_edition(pages, [Story { ..jumper(), optional_paragraphs: 2 }], options)
  expect rows_by_page(trimmed) == ["0: 0-8"]
  expect trimmed.paragraphs == [[:placed(0), :placed(0), :trimmed]]
}

test "a lesser story is trimmed so that a better one can start earlier" {
  stories = [plain([2]), plain([3])] + all_tied([plain([2, 4], 1)], 0)
  edition = fit_edition(strips([10, 10]), stories, quick_edition)
  expect edition.paragraphs[1..] == [[:placed(0)], [:placed(0), :trimmed]]
}

test "cuts go from the lowest rank up, across the pages" {
  story = plain([4, 5], 1)
  expect rows_by_page(fit_edition(strips([15, 15]), List.filled(4, story)))
    == ["0: 0-9, 2: 10-14", "1: 0-9, 3: 10-14"]

  crowded = fit_edition(strips([15, 15]), List.filled(7, story))
  expect rows_by_page(crowded) == ["0: 0-4, 1: 5-9, 2: 10-14", "3: 0-4, 4: 5-9, 5: 10-14"]
  expect held(crowded) == ["6 no_room"]
}

fn kept_in(edition: Edition) -> List<Int> {
  edition.paragraphs.map(fates => fates.count(fate => fate is :placed(_)))
}

test "sixteen full pages of 120 stories are cut from the lowest rank up, and run in order" {
  set_time_limit(120s)
  stories = List.filled(120, plain([4, 5], 1))
  edition = fit_edition(strips(List.filled(16, 60)), stories)
  expect kept_in(edition) == List.filled(72, 2) + List.filled(48, 1)
  expect edition.pages.flat_map(page => page.blocks.map(placed => placed.story)).is_sorted()
}
