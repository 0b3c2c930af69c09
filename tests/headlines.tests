// Headlines are kept from running side by side (rule 5).
import pagefit { HeldOver, Options, Page, fit, fit_edition }
import ./helpers { at, blocks, blocks_by_page, held, two_by_ten }
import ./stories { continuable, plain, tied, with_jump_headline }

test "headlines run side by side only if that's allowed" {
  stories = [plain([9]), plain([9])]
  expect fit(two_by_ten, stories).held_over == [HeldOver { story: 1, reason: :no_room }]
  expect blocks(fit(two_by_ten, stories, Options { allow_side_by_side_headlines: true }))
    == [at(0, 0, 1, 10), at(1, 0, 1, 10)]
}

test "a story that would fit in a hole is held over only if its headline can't clear another's" {
  lead = plain([9])
  expect fit(two_by_ten, [lead, plain([9])]).holes == [at(1, 0, 1, 10)]
  expect blocks(fit(two_by_ten, [lead, plain([8])])) == [at(0, 0, 1, 10), at(1, 1, 1, 9)]
}

test "no headline runs beside a jump headline, unless that's allowed or it has no rows" {
  pages = [Page { columns: 1, rows: 6 }, Page { columns: 2, rows: 6 }]
  (lead, brief) = (continuable(plain([4, 4])), tied(plain([5]), 1))
  apart = fit_edition(pages, [lead, brief])
  expect blocks_by_page(apart) == [[at(0, 0, 1, 6)], [at(0, 0, 1, 6)]]
  expect held(apart) == ["1 no_room"]

  allowed = fit_edition(pages, [lead, brief], Options { allow_side_by_side_headlines: true })
  expect blocks_by_page(allowed) == [[at(0, 0, 1, 6)], [at(0, 0, 1, 6), at(1, 0, 1, 6)]]
  expect blocks_by_page(fit_edition(pages, [with_jump_headline(lead, 0), brief]))
    == [[at(0, 0, 1, 6)], [at(0, 0, 1, 5), at(1, 0, 1, 6)]]
}
