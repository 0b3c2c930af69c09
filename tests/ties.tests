// Stories that have to start on a given page (rule 11).
import pagefit { fit_edition }
import ./helpers { budgets, held, positions, rows_by_page, strips, with_spares }
import ./stories { jumper, plain, tied, with_ties }

test "a tied story starts on its page or is held over" {
  edition = fit_edition(strips([10, 10, 10]), with_ties(tied(plain([5]), 2)), each(budgets))
  expect rows_by_page(edition) == ["1: 0-3", "", "0: 0-5"]
  expect held(edition) == ["2 no_room", "3 too_large"]
}

test "a blank spare page stays if a tied story would start on another page without it" {
  stories = [plain([5]), tied(plain([5]), 2)]
  edition = fit_edition(with_spares([10, 10, 10, 10]), stories, each(budgets))
  expect positions(edition) == [0, 1, 2] and rows_by_page(edition) == ["0: 0-5", "", "1: 0-5"]
  expect edition.paragraphs[1] == [:placed(2)]
}

test "a tied story that's held over keeps no page" {
  edition = fit_edition(with_spares([10, 10, 10]), [tied(plain([12]), 2)], each(budgets))
  expect positions(edition) == [0]
}

test "a blank spare page is left out between a tied story and its continuation" {
  edition = fit_edition(with_spares([10, 10, 2, 10]), [tied(jumper(), 1)], each(budgets))
  expect positions(edition) == [0, 1, 3] and edition.pages[1].blocks[0].continued_on?.page == 2
}
