// How deep a block has to be, for each way to run a story.
import ../story { Picture, Span, Story }

// How to run a story. `span` and `picture` are positions in its lists, and `paragraphs` is how many
// are placed.
pub data Setting { span: Int, picture: Int?, paragraphs: Int }

// Whether the story's editor allowed it to be run this way.
pub spec fn is_allowed(story: Story, setting: Setting) -> Bool {
  0 <= setting.span < story.spans.size
    and 1 <= setting.paragraphs <= story.spans[setting.span].paragraph_lines.size
    and (if needs_jump_line(story, setting.paragraphs) {
      story.continue_after is some(fewest) and setting.paragraphs >= fewest
    })
    and if setting.picture is some(option) {
      0 <= option < story.pictures.size
        and story.pictures[option].columns <= story.spans[setting.span].columns
    } else {
      not story.needs_picture
    }
}

// Whether the story may be run this way, and a block this deep has room for all of it.
pub spec fn fits_in(story: Story, setting: Setting, rows: Int) -> Bool {
  if not is_allowed(story, setting) { return false }
  span = story.spans[setting.span]
  picture = picture_size(story, setting.picture)
  rows >= span.headline_rows + picture.rows
    and lines_to_set(story, span, setting.paragraphs) <= room_for_lines(span, picture, rows)
}

pub spec fn lines_to_set(story: Story, span: Span, paragraphs: Int) -> Int {
  span.paragraph_lines[..max(0, min(paragraphs, span.paragraph_lines.size))].sum()
    + (if needs_jump_line(story, paragraphs) { 1 } else { 0 })
}

// The lines that fit beside the picture, and then below it.
spec fn room_for_lines(span: Span, picture: Picture, rows: Int) -> Int {
  if span.text_width < 1 { return 0 }
  (span.columns - picture.columns) / span.text_width * picture.rows
    + span.columns / span.text_width * (rows - span.headline_rows - picture.rows)
}

pub spec fn picture_size(story: Story, picture: Int?) -> Picture {
  if picture is some(option) and 0 <= option < story.pictures.size { return story.pictures[option] }
  Picture { columns: 0, rows: 0 }
}

// Whether a paragraph that isn't optional is left over.
pub spec fn needs_jump_line(story: Story, paragraphs: Int) -> Bool {
  story.spans.size > 0
    and story.spans[0].paragraph_lines.size - paragraphs > story.optional_paragraphs
}

// Whether the story may be continued at paragraph `first` and end after `paragraphs` in all, and a
// block this deep has room for those, the jump headline and the "continued from" line.
pub spec fn rest_fits_in(
  story: Story,
  span_index: Int,
  first: Int,
  paragraphs: Int,
  rows: Int,
) -> Bool {
  span = story.spans.get(span_index) else return false
  body_rows = rows - (span.jump_headline_rows else span.headline_rows)
  0 <= first < paragraphs <= span.paragraph_lines.size
    and not needs_jump_line(story, paragraphs)
    and span.text_width >= 1
    and 1 + span.paragraph_lines[first..paragraphs].sum()
      <= span.columns / span.text_width * body_rows
}
