// The limit on a span's text columns (rule 9).
import pagefit {
  EditionError, HeldOver, InputError, Page, Span, Story, TextColumn, fit, fit_edition,
}
import ./helpers { at }
import ./stories { plain, story_of }

const banner = Page { columns: 1_000, rows: 2 }

fn span_of(columns: Int, text_width: Int, lines: Int) -> Span {
  Span { columns, headline_rows: 1, paragraph_lines: [lines], text_width }
}

test "a block may have 1,000 text columns" {
  stories = [story_of([1_000], [1_000])]
  one_line_each =
    List.filled_by(1_000, line => TextColumn { rect: at(line, 1, 1, 1), first_line: line })
  layout = fit(banner, stories)
  expect layout.placements[0].text_columns == one_line_each and layout.holes == []

  laid = fit_edition([banner], stories).pages[0]
  expect laid.blocks[0].text_columns == one_line_each and laid.holes == []
}

test "a span of 1,000 text columns that's wider than the page is only too large" {
  stories = [Story { spans: [span_of(2_000, 2, 1_000)] }]
  held = [HeldOver { story: 0, reason: :too_large }]
  expect fit(banner, stories).held_over == held and fit_edition([banner], stories).held_over == held
}

test "a story is refused if any span has over 1,000 text columns, even one wider than the page" {
  wide = each(span_of(1_001, 1, 1), span_of(2_002, 2, 1))
  stories = [plain([1]), Story { spans: [span_of(1, 1, 1), wide] }]
  expect fit(banner, stories) fails :bad_story(1, :too_many_text_columns)
  expect fit_edition([banner], stories) fails :bad_story(1, :too_many_text_columns)
}

test "a billion text columns are refused at once, with a message that says why" {
  page = Page { columns: 1_000_000_000, rows: 2 }
  stories = [story_of([page.columns], [1_000_000_000])]
  expect fit(page, stories) fails :bad_story(0, :too_many_text_columns)
  expect fit_edition([page], stories) fails :bad_story(0, :too_many_text_columns)

  message = "story 0 isn't valid: a span has more than 1,000 text columns"
  expect "{InputError.bad_story(0, :too_many_text_columns)}" == message
  expect "{EditionError.bad_story(0, :too_many_text_columns)}" == message
}
