// What each call refuses or ignores, and the words of its errors.
import pagefit { EditionError, InputError, Options, Page, fit, fit_edition }
import ./helpers { strips, two_by_ten }
import ./stories { jumper, plain, tied, with_jump_headline, with_ties }

test "input that makes no sense is refused, with a message that says where" {
  expect fit(two_by_ten, [], Options { budget: -1 }) fails :negative_budget
  expect fit(Page { columns: 0, rows: 1 }, []) fails :bad_page(:bad_size)
  expect fit(two_by_ten, [plain([1]), plain([0])]) fails :bad_story(1, :bad_paragraph)
  expect "{InputError.bad_page(:bad_notice(2))}"
    == "the page isn't valid: notice 2 is empty or isn't wholly on the page"

  expect "{InputError.bad_story(1, :no_spans)}" == "story 1 isn't valid: it needs at least one span"
}

test "an edition that makes no sense is refused, and the error says where" {
  pages = strips([10, 10, 10])
  expect fit_edition(pages, with_ties(tied(plain([5]), each(3, -1)))) fails :bad_start_page(2)
  expect fit_edition(
    pages,
    with_ties(with_jump_headline(plain([5]), each(-1, 1_000_000_001))),
  ) fails :bad_jump_headline(2)
  expect fit_edition(pages, with_ties(plain([0]))) fails :bad_story(2, :bad_paragraph)
  expect fit_edition(strips([10, 0, 10]), with_ties(plain([5]))) fails :bad_page(1, :bad_size)
  expect fit_edition([], []) fails :no_pages
  expect fit_edition(pages, [], Options { budget: -1 }) fails :negative_budget
}

test "each error has a message that names its page or story" {
  expect "{EditionError.bad_page(1, :bad_notice(2))}"
    == "page 1 isn't valid: notice 2 is empty or isn't wholly on the page"
  expect "{EditionError.bad_story(2, :no_spans)}"
    == "story 2 isn't valid: it needs at least one span"
  expect "{EditionError.bad_start_page(2)}".starts_with("story 2 isn't valid: it's tied")
  expect "{EditionError.bad_jump_headline(2)}".starts_with("story 2 isn't valid: a jump headline")
}

test "the error is for the budget, or else a page, or else the first story with a fault" {
  stories = [tied(plain([1]), 5), plain([0])]
  (page, empty) = (Page { columns: 1, rows: 10 }, Page { columns: 1, rows: 0 })
  expect fit_edition([page], stories) fails :bad_start_page(0)
  expect fit(page, stories) fails :bad_story(1, :bad_paragraph)
  expect fit_edition([empty], stories) fails :bad_page(0, :bad_size)
  expect fit(empty, stories) fails :bad_page(:bad_size)
  expect fit_edition([empty], stories, Options { budget: -1 }) fails :negative_budget
  expect fit(empty, stories, Options { budget: -1 }) fails :negative_budget
}

test "the one-page call ignores ties and jump headlines, even bad ones" {
  page = Page { columns: 1, rows: 10 }
  marked = tied(with_jump_headline(jumper(), each(-1, 0, 7)), each(-1, 0, 3))
  expect fit(page, [marked]) == fit(page, [jumper()])
}
