// Pages that an edition may leave out. The owner's cases come first.
import pagefit { EditionError, Page, Story, fit, fit_edition }
import ./helpers { at, story_of, strips }

fn plain(lines: [Int]) -> Story { story_of([1], lines) }

fn spare(take page: Page) -> Page { Page { ..page, is_spare: true } }

// Pages of one column, all but the first of which are spare.
fn with_spares(depths: [Int]) -> List<Page> {
  strips(depths[..1]) + strips(depths[1..]).map(page => spare(page))
}

test "an edition's front page can't be spare, but the one-page call ignores the mark" {
  page = Page { columns: 1, rows: 10 }
  expect fit_edition([spare(page), page], [plain([5])]) fails :spare_front_page
  expect "{EditionError.spare_front_page}" == "page 0 isn't valid: the front page can't be spare"

  layout = fit(spare(page), [plain([5])])
  expect layout.placements[0].block == at(0, 0, 1, 6) and layout == fit(page, [plain([5])])
}

test "a spare page that makes no sense is refused, by its position as offered" {
  expect fit_edition(with_spares([10, 10, 0]), [plain([5])]) fails :bad_page(2, :bad_size)
  expect fit_edition([spare(Page { columns: 1, rows: 0 })], []) fails :bad_page(0, :bad_size)
}
