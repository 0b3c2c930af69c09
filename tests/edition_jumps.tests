// Letting stories be continued shouldn't get fewer of them run.
import pagefit { Page, Span, Story, fit_edition }

// A story at every span up to `widest`, under a headline of three rows.
fn headlined(widest: Size, lines: [Int]) -> Story {
  Story {
    spans: List.filled_by(widest, at => Span {
      columns: at + 1,
      headline_rows: 3,
      paragraph_lines: lines,
    }),
  }
}

test "eight pages run 155 stories, whether or not they may be continued" {
  set_time_limit(120s)
  story = Story { ..headlined(6, [6, 6, 6, 6]), continue_after: each(none, some(2)) }
  pages = List.filled(8, Page { columns: 6, rows: 100 })
  expect 179 - fit_edition(pages, List.filled(179, story)).held_over.size >= 155
}

test "two pages run 44 stories, whether or not they may be continued" {
  set_time_limit(120s)
  story = Story { ..headlined(3, [4, 4, 4, 4]), continue_after: each(none, some(2)) }
  pages = List.filled(2, Page { columns: 5, rows: 90 })
  expect 48 - fit_edition(pages, List.filled(48, story)).held_over.size >= 44
}
