// Rules 4 and 9: what has to be inside a block.
import ../rect { Rect }
import ../shape { Placement, TextColumn }
import ../story { Fate, Story }
import ./cells { share_no_cell }
import ./depth { Setting, fits_in, needs_jump_line, rest_fits_in }

// Every paragraph that's marked as placed is set in the block, and there's a jump line just if any
// is marked as continued.
pub spec fn holds_paragraphs(story: Story, placed: Placement, fates: [Fate]) -> Bool {
  is_typeset(story, placed, fates.count(fate => fate == :placed))
    and (placed.jump_line is not none) == fates.has(:continued)
}

// Whether a placement runs the story's first `paragraphs` as its editor allowed. The block has no
// row to spare, and its parts are inside it and apart, at the sizes that were measured.
pub spec fn is_typeset(story: Story, placed: Placement, paragraphs: Int) -> Bool {
  opaque
  setting = Setting { span: placed.span, picture: placed.picture?.option, paragraphs }
  if not fits_in(story, setting, placed.block.rows) { return false }
  span = story.spans[placed.span]

  placed.block.columns == span.columns
    and not fits_in(story, setting, placed.block.rows - 1)
    and placed.headline == Rect { ..placed.block, rows: span.headline_rows }
    and (if placed.picture is some(used) {
      used.rect.columns == story.pictures[used.option].columns
        and used.rect.rows == story.pictures[used.option].rows
        and is_below_headline(placed, used.rect)
    })
    and placed.text_columns.size <= 1_000
    and holds_lines(placed.text_columns, span.paragraph_lines[..paragraphs].sum())
    and (every text in placed.text_columns { is_room_for_text(placed, text.rect, span.text_width) })
    and (placed.jump_line is not none) == needs_jump_line(story, paragraphs)
    and if placed.jump_line is some(line) {
      line.rows == 1
        and is_room_for_text(placed, line, span.text_width)
        and every text in placed.text_columns { share_no_cell(text.rect, line) }
    }
}

// The same for a continuation, which runs from paragraph `first` until `paragraphs` have run in
// all. Its jump line comes before the text.
pub spec fn is_rest_typeset(story: Story, placed: Placement, first: Int, paragraphs: Int) -> Bool {
  opaque
  if not rest_fits_in(story, placed.span, first, paragraphs, placed.block.rows) { return false }
  span = story.spans[placed.span]
  line = placed.jump_line else return false

  placed.block.columns == span.columns
    and not rest_fits_in(story, placed.span, first, paragraphs, placed.block.rows - 1)
    and placed.headline
      == Rect { ..placed.block, rows: span.jump_headline_rows else span.headline_rows }
    and placed.picture is none
    and placed.text_columns.size <= 1_000
    and holds_lines(placed.text_columns, span.paragraph_lines[first..paragraphs].sum())
    and line.rows == 1
    and line.column == placed.block.column
    and line.row == placed.block.row + placed.headline.rows
    and is_room_for_text(placed, line, span.text_width)
    and every text in placed.text_columns {
      is_room_for_text(placed, text.rect, span.text_width) and share_no_cell(text.rect, line)
    }
}

// The columns run from left to right without overlapping, and each takes up the text where the one
// before left off, until all the lines are set.
pub spec fn holds_lines(text_columns: [TextColumn], lines: Int) -> Bool {
  text_columns.sum(text => text.rect.rows) == lines and every at, text in text_columns {
    text.first_line == text_columns[..at].sum(earlier => earlier.rect.rows)
      and every earlier in text_columns[..at] {
        earlier.rect.column + earlier.rect.columns <= text.rect.column
      }
  }
}

pub spec fn is_room_for_text(placed: Placement, rect: Rect, text_width: Int) -> Bool {
  rect.columns == text_width
    and is_below_headline(placed, rect)
    and if placed.picture is some(used) { share_no_cell(used.rect, rect) }
}

// Whether a rectangle has at least one cell, and is wholly in the block and below its headline.
spec fn is_below_headline(placed: Placement, rect: Rect) -> Bool {
  block = placed.block
  block.column <= rect.column < rect.column + rect.columns <= block.column + block.columns
    and block.row + placed.headline.rows
      <= rect.row
      < rect.row + rect.rows
      <= block.row + block.rows
}
