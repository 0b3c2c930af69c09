// Pages that an edition may leave out (rules 12 and 13). ties.tests has those that a tie keeps.
import pagefit { EditionError, HeldOver, Page, fit, fit_edition }
import ./helpers { at, budgets, positions, rows_by_page, spare, strips, with_spares }
import ./stories { jumper, plain }

test "blank pages are left out only if they're spare" {
  (stories, options) = ([plain([5]), plain([5])], each(budgets))
  edition = fit_edition(with_spares([10, 10, 10, 10]), stories, options)
  expect positions(edition) == [0, 1] and rows_by_page(edition) == ["0: 0-5", "1: 0-5"]

  whole = fit_edition(strips([10, 10, 10, 10]), stories, options)
  expect positions(whole) == [0, 1, 2, 3]
  expect whole.pages[2..].all(page => page.holes == [at(0, 0, 1, 10)])
}

test "a notice doesn't keep a spare page, and a page with no room stays if it isn't spare" {
  var pages = strips([10, 10, 10])
  pages[1] = spare(Page { ..pages[1], notices: [at(0, 0, 1, 1)] })
  pages[2].notices = [at(0, 0, 1, 10)]
  edition = fit_edition(pages, [plain([5])])
  expect positions(edition) == [0, 2] and rows_by_page(edition) == ["0: 0-5", ""]
  expect edition.pages[1].holes == []
}

test "the pages close up, each with its own grid and notices, and fates give printed numbers" {
  var pages = with_spares([10, 4, 12])
  pages[2].notices = [at(0, 0, 1, 2)]
  edition = fit_edition(pages, [plain([7]), plain([8])])
  expect positions(edition) == [0, 2] and rows_by_page(edition) == ["0: 0-7", "1: 2-10"]
  expect edition.paragraphs[1] == [:placed(1)] and edition.pages[1].holes == [at(0, 11, 1, 1)]
}

test "a continuation keeps a spare page" {
  edition = fit_edition(with_spares([10, 10, 10]), [jumper()])
  expect positions(edition) == [0, 1] and rows_by_page(edition) == ["0: 0-9", "0: 0-5"]
}

test "the front page stays even if it's blank" {
  edition = fit_edition(with_spares([10, 10, 10]), [plain([12])])
  expect edition.held_over == [HeldOver { story: 0, reason: :too_large }]
  expect positions(edition) == [0] and edition.pages[0].holes == [at(0, 0, 1, 10)]
}

test "an edition's front page can't be spare, but the one-page call ignores the mark" {
  page = Page { columns: 1, rows: 10 }
  expect fit_edition([spare(page), page], [plain([5])]) fails :spare_front_page
  expect "{EditionError.spare_front_page}" == "page 0 isn't valid: the front page can't be spare"

  layout = fit(spare(page), [plain([5])])
  expect layout.placements[0].block == at(0, 0, 1, 6) and layout == fit(page, [plain([5])])
}

test "a spare page that makes no sense is refused, by its position as offered" {
  expect fit_edition(with_spares([10, 10, 0]), [plain([5])]) fails :bad_page(2, :bad_size)
  expect fit_edition([spare(Page { columns: 1, rows: 0 })], []) fails :bad_page(0, :bad_size)
}

test "both ends of a jump give printed numbers" {
  edition = fit_edition(with_spares([2, 2, 10, 2, 10]), [jumper()], each(budgets))
  expect positions(edition) == [0, 2, 4] and rows_by_page(edition) == ["", "0: 0-9", "0: 0-5"]
  expect edition.pages[1].blocks[0].continued_on?.page == 2
  expect edition.pages[2].blocks[0].continued_from?.page == 1
  expect edition.paragraphs == [[:placed(1), :placed(1), :placed(2)]]
}
