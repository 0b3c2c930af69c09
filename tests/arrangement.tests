// Where blocks and holes go on a page. Most pages here offer one choice, and are sized so that the
// other preferences don't decide it.
import pagefit { Layout, Options, Page, fit, fit_edition }
import ./helpers {
  at, blocks, blocks_by_page, quick_edition, quick_page, strip, strips, two_by_ten,
}
import ./stories { all_tied, plain, story_of }

test "a page with no stories is one hole" {
  expect fit(two_by_ten, [])
    == Layout { placements: [], held_over: [], holes: [at(0, 0, 2, 10)], paragraphs: [], steps: 0 }
}

test "stories fill the page from below the masthead, in order of rank" {
  page = Page { ..two_by_ten, notices: [at(0, 0, 2, 2)] }
  layout = fit(page, [story_of([2], [4]), story_of([2], [3])])
  expect blocks(layout) == [at(0, 2, 2, 3), at(0, 5, 2, 3)]
  expect layout.holes == [at(0, 8, 2, 2)]
}

test "a story narrows to get past a notice" {
  page = Page { ..two_by_ten, notices: [at(0, 3, 1, 7)] }
  expect blocks(fit(page, [story_of([1, 2], [8])])) == [at(1, 0, 1, 9)]
}

test "both calls leave the same holes around notices that overlap" {
  page = Page { columns: 3, rows: 6, notices: [at(0, 0, 2, 2), at(1, 1, 2, 2)] }
  stories = [story_of([3], [2])]
  holes = [at(2, 0, 1, 1), at(0, 2, 1, 1), at(0, 5, 3, 1)]
  layout = fit(page, stories)
  expect layout.placements[0].block == at(0, 3, 3, 2) and layout.holes == holes

  edition = fit_edition([page], stories)
  expect blocks_by_page(edition) == [[at(0, 3, 3, 2)]] and edition.pages[0].holes == holes
}

test "a story that leaves a hole beside it goes below one that fills the page's width" {
  stories = [story_of([2], [2]), plain([10]), story_of([2], [14])]
  layout = fit(Page { columns: 2, rows: 24 }, stories, quick_page)
  expect blocks(layout) == [at(0, 0, 2, 2), at(0, 10, 1, 11), at(0, 2, 2, 8)]
  expect layout.holes == [at(1, 10, 1, 11), at(0, 21, 2, 3)]
}

test "an inside page is arranged as it would be alone, however low its stories rank" {
  stories = [story_of([2], [2]), plain([10]), story_of([2], [14])]
  pages = strips([40]) + [Page { columns: 2, rows: 24 }]
  edition = fit_edition(
    pages,
    all_tied(List.filled(20, plain([1])), 0) + all_tied(stories, 1),
    quick_edition,
  )
  expect edition.pages[1].blocks.map(placed => placed.block)
    == [at(0, 0, 2, 2), at(0, 10, 1, 11), at(0, 2, 2, 8)]
}

test "stories that are alike run down the page in order of rank" {
  layout = fit(strip(20), List.filled(5, plain([3])), quick_page)
  expect blocks(layout).map(block => block.row) == [0, 4, 8, 12, 16]
}

test "a story goes above a less important one, even if that one has more ink" {
  stories = [story_of([2], [2]), plain([3]), story_of([2], [6])]
  expect blocks(fit(Page { columns: 2, rows: 20 }, stories, quick_page)).map(block => block.row)
    == [0, 2, 6]
}

test "a story runs wide sooner than deep, and at the left" {
  layout = fit(Page { columns: 4, rows: 40 }, [story_of([1, 3], [3])], quick_page)
  expect blocks(layout) == [at(0, 0, 3, 2)]
}

// This has too many layouts to come across a good one by chance, so the walk has to climb to it.
// Further down the ranks, a change of order is worth too little for the walk to be sure to find it.
test "a full page of ten stories starts with the top three, and trims no more than it has to" {
  story = plain([2, 3], 1)
  layout = fit(strip(45), List.filled(10, story), Options { budget: 100_000 })
  from_the_top = layout.placements.sorted_by(placed => placed.block.row).map(placed => placed.story)
  expect layout.held_over == [] and from_the_top[..3] == [0, 1, 2]
  expect layout.paragraphs[0] == [:placed, :placed]
  expect layout.paragraphs.count(fates => fates.has(:trimmed)) == 5
}
