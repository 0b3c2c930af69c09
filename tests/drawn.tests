// Pages and stories that are drawn at random.
import pagefit { Page, Picture, Span, Story }
import random { Rng }
import ./helpers { at }

// A page no larger than the given size, with up to three notices anywhere on it.
pub fn random_page(edit rng: Rng, max_columns: Int, max_rows: Int) -> Page {
  var page = Page { columns: 1 + rng.below(max_columns), rows: max_rows - rng.below(max_rows / 2) }
  for _ in 0..rng.below(4) {
    columns = 1 + rng.below(page.columns)
    rows = 1 + rng.below(page.rows / 3)
    column = rng.below(page.columns - columns + 1)
    page.notices.push(at(column, rng.below(page.rows - rows + 1), columns, rows))
  }

  page
}

// A short story that may use any feature, and may be too wide for the page.
pub fn random_story(edit rng: Rng, page: Page) -> Story {
  paragraphs = 1 + rng.below(4)
  var story = Story { spans: [], optional_paragraphs: rng.below(paragraphs + 1) }
  for _ in 0..=rng.below(3) {
    columns = 1 + rng.below(page.columns + 1)
    text_width = 1 + rng.below(columns)
    story.spans.push(Span {
      columns,
      headline_rows: rng.below(3),
      paragraph_lines: List.filled_by(paragraphs, _ => 1 + rng.below(5)),
      text_width: if columns % text_width == 0 { text_width } else { 1 },
    })
  }

  for _ in 0..rng.below(3) {
    story.pictures.push(Picture { columns: 1 + rng.below(3), rows: 1 + rng.below(4) })
  }

  story.needs_picture = not story.pictures.is_empty() and rng.below(4) == 0
  if rng.below(3) == 0 { story.continue_after = 1 + rng.below(3) }
  story
}

// Up to `max_pages` pages, no two of which need have the same grid.
pub fn random_pages(edit rng: Rng, max_pages: Int, max_columns: Int, max_rows: Int) -> List<Page> {
  List.filled_by(1 + rng.below(max_pages), _ => random_page(edit rng, max_columns, max_rows))
}

// Stories that are often continued, and may be tied or have jump headlines of their own.
pub fn random_edition_stories(edit rng: Rng, pages: [Page], count: Size) -> List<Story> {
  List.filled_by(count, _ => {
    page = pages[rng.below(pages.size)]
    var story = random_story(edit rng, page)
    if rng.chance(0.5) {
      story.continue_after = 1
      story.optional_paragraphs /= 2
    }

    if rng.chance(0.2) { story.start_page = rng.below(pages.size) }
    for edit span in story.spans {
      if rng.chance(0.3) { span.jump_headline_rows = rng.below(3) }
    }

    story
  })
}
