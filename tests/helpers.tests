import pagefit { Rect, Span, Story }

pub fn at(column: Int, row: Int, columns: Int, rows: Int) -> Rect {
  Rect { column, row, columns, rows }
}

// A story with a headline of one row, whose text is the same length at each of its spans.
pub fn story_of(widths: [Int], lines: [Int]) -> Story {
  Story { spans: widths.map(columns => Span { columns, headline_rows: 1, paragraph_lines: lines }) }
}
