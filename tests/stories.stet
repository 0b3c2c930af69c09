// Short ways to write a story, for the tests and the benchmark.
import pagefit { Picture, Span, Story }

// A story whose text is the same length at each of its spans.
pub fn story_of(widths: [Int], lines: [Int], headline_rows: Int = 1) -> Story {
  Story { spans: widths.map(columns => Span { columns, headline_rows, paragraph_lines: lines }) }
}

pub fn up_to(widest: Size) -> List<Int> { List.filled_by(widest, at => at + 1) }

// One column wide, under a headline of one row.
pub fn plain(lines: [Int], optional_paragraphs: Int = 0) -> Story {
  Story { ..story_of([1], lines), optional_paragraphs }
}

// One column wide, with no headline, so that it's as deep as its text.
pub fn headless(lines: [Int], optional_paragraphs: Int = 0) -> Story {
  Story { ..story_of([1], lines, headline_rows: 0), optional_paragraphs }
}

// It may be continued after one paragraph.
pub fn continuable(take story: Story) -> Story { Story { ..story, continue_after: 1 } }

// On a page of 10 rows, it has to jump.
pub fn jumper() -> Story { continuable(plain([4, 4, 4])) }

pub fn tied(take story: Story, page: Int) -> Story { Story { ..story, start_page: page } }

pub fn all_tied(stories: [Story], page: Int) -> List<Story> {
  stories.map(story => tied(story, page))
}

// Four stories for three pages, around a third that the test chooses.
pub fn with_ties(take third: Story) -> List<Story> {
  [tied(plain([5]), 2), plain([3]), third, tied(jumper(), 2)]
}

pub fn with_picture(take story: Story, rows: Int) -> Story {
  Story { ..story, pictures: [Picture { columns: 1, rows }] }
}

pub fn with_jump_headline(story: Story, rows: Int) -> Story {
  Story { ..story, spans: story.spans.map(span => Span { ..span, jump_headline_rows: rows }) }
}
