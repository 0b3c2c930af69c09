// A story as its editor measured it, and the ways in which it may be cut.
import ./claims/depth { needs_jump_line }
import ./claims/fates { is_fairly_cut, is_held_over, is_running }
import ./claims/input { has_valid_jump_headlines, is_valid_span, is_valid_story }
import ./rect { max_measure }

// A layout lists each of a block's text columns, so this bounds the memory that a block takes.
const max_text_columns = 1_000

pub data Story {
  // The widths that it may run at. Each measures the same paragraphs.
  spans: List<Span>,
  // How many of its closing paragraphs may be trimmed. The first paragraph never is.
  optional_paragraphs: Int = 0,
  // At most one of these is used.
  pictures: List<Picture> = [],
  // If true, the story is held over sooner than run without a picture.
  needs_picture: Bool = false,
  // If the story may be continued on another page, the fewest paragraphs to run on this one.
  continue_after: Int? = none,
  // In an edition, the page that it has to start on, counting from 0. If it runs, no spare page
  // before that one is left out, so this is also the page's printed number.
  start_page: Int? = none,
}

// A story's measurements when its block is a given number of columns wide.
pub data Span {
  columns: Int,
  // This includes any space or rule that sets the story off from the one above. It may be 0.
  headline_rows: Int,
  // The lines in each paragraph, when it's set as wide as one text column.
  paragraph_lines: List<Int>,
  // How many of the grid's columns one text column takes. It has to divide `columns`, into no more
  // than 1,000 text columns.
  text_width: Int = 1,
  // In an edition, the depth of the headline over a continuation, if it isn't `headline_rows`.
  jump_headline_rows: Int? = none,
}

// A picture's size, with its caption.
pub data Picture { columns: Int, rows: Int }

// What became of one paragraph.
pub type Fate = placed | trimmed | continued | held_over

pub table StoryFault      | advice: Str {
  no_spans                | "it needs at least one span"
  no_paragraphs           | "it needs at least one paragraph"
  spans_disagree          | "every span must measure the same number of paragraphs"
  bad_span                | "a span's columns or text width is out of range, or one doesn't divide the other"
  bad_headline            | "a headline's depth is out of range"
  bad_paragraph           | "a paragraph's length is out of range"
  bad_picture             | "a picture's size is out of range"
  no_pictures             | "it needs a picture, and has none"
  bad_optional_paragraphs | "optional_paragraphs must be from 0 to the number of paragraphs"
  bad_continue_after      | "continue_after must be at least 1"
  too_many_text_columns   | "a span has more than 1,000 text columns"
}

pub fn Story.fault(self) -> StoryFault? {
  claim (result is none) == is_valid_story(self)

  if @spans.is_empty() { return :no_spans }
  count = @paragraph_count()
  if count == 0 { return :no_paragraphs }
  for span in @spans {
    if span.paragraph_lines.size != count { return :spans_disagree }
    if span.fault() is some(fault) { return fault }
  }

  if not @pictures.all(each => is_measure(each.columns) and is_measure(each.rows)) {
    return :bad_picture
  }

  if @needs_picture and @pictures.is_empty() { return :no_pictures }
  if not (0 <= @optional_paragraphs <= count) { return :bad_optional_paragraphs }
  if @continue_after is some(fewest) and fewest < 1 { return :bad_continue_after }
  none
}

fn Span.fault(self) -> StoryFault? {
  claim (result is none) == is_valid_span(self)

  if not (is_measure(@columns) and is_measure(@text_width) and @columns % @text_width == 0) {
    return :bad_span
  }

  if not (0 <= @headline_rows <= max_measure) { return :bad_headline }
  if not @paragraph_lines.all(is_measure) { return :bad_paragraph }
  if @columns / @text_width > max_text_columns { return :too_many_text_columns }
  none
}

// Only an edition looks at these.
pub fn has_bad_jump_headline(story: Story) -> Bool {
  claim result == not has_valid_jump_headlines(story)

  story.spans.any(span => span.jump_headline_rows is some(rows) and not (0 <= rows <= max_measure))
}

fn is_measure(size: Int) -> Bool { 1 <= size <= max_measure }

internal fn Story.paragraph_count(self) -> Int { @spans[0].paragraph_lines.size }

// Whether running only the first `kept` paragraphs would leave out one that isn't optional.
internal fn Story.is_continued_after(self, kept: Int) -> Bool { kept < @fewest_to_finish() }

// The fewest paragraphs that it can run without being continued.
internal fn Story.fewest_to_finish(self) -> Int { @paragraph_count() - @optional_paragraphs }

// Whether this page may run just the first `kept` paragraphs.
internal fn Story.may_stop_after(self, kept: Int) -> Bool {
  if not (1 <= kept <= @paragraph_count()) { return false }
  not @is_continued_after(kept) or (@continue_after is some(fewest) and kept >= fewest)
}

internal fn Story.may_start_on(self, page: Int) -> Bool {
  @start_page is none or @start_page == page
}

// Returns each paragraph's fate if the first `kept` are placed. A continued story takes its
// optional paragraphs with it, since the next page may have room for them.
internal fn Story.fates(self, kept: Int) -> List<Fate> {
  claim if kept == 0 { is_fairly_cut(self, result) and is_held_over(result) }
  claim if @may_stop_after(kept) { is_fairly_cut(self, result) and is_running(result) }
  claim if is_valid_story(self) and @may_stop_after(kept) {
    result.count(fate => fate == :placed) == kept
      and result.has(:continued) == needs_jump_line(self, kept)
  }

  rest: Fate = if kept == 0 {
    :held_over
  } else if @is_continued_after(kept) {
    :continued
  } else {
    :trimmed
  }

  List.filled_by(@paragraph_count(), index => if index < kept { Fate.placed } else { rest })
}
