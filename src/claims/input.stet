// The input that has to be accepted. The limits are the README's.
import ../page { Page }
import ../story { Span, Story }
import ./cells { is_on_page }

pub spec fn is_valid_page(page: Page) -> Bool {
  is_size(page.columns)
    and is_size(page.rows)
    and every notice in page.notices { is_on_page(page, notice) }
}

pub spec fn is_valid_story(story: Story) -> Bool {
  story.spans.size > 0
    and story.spans[0].paragraph_lines.size > 0
    and (every span in story.spans {
      is_valid_span(span) and span.paragraph_lines.size == story.spans[0].paragraph_lines.size
    })
    and (every picture in story.pictures { is_size(picture.columns) and is_size(picture.rows) })
    and (story.pictures.size > 0 or not story.needs_picture)
    and 0 <= story.optional_paragraphs <= story.spans[0].paragraph_lines.size
    and if story.continue_after is some(fewest) { fewest >= 1 }
}

pub spec fn is_valid_span(span: Span) -> Bool {
  is_size(span.columns)
    and is_size(span.text_width)
    and span.columns % span.text_width == 0
    and span.columns / span.text_width <= 1_000
    and (span.headline_rows == 0 or is_size(span.headline_rows))
    and every lines in span.paragraph_lines { is_size(lines) }
}

pub spec fn has_valid_jump_headlines(story: Story) -> Bool {
  every span in story.spans {
    if span.jump_headline_rows is some(rows) { rows == 0 or is_size(rows) }
  }
}

spec fn is_size(size: Int) -> Bool { 1 <= size <= 1_000_000_000 }
