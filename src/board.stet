// Where a story's block may go, given the notices and the other blocks.
import ./claims/cells { is_in_free_space, is_on_page, never_side_by_side, share_no_cell }
import ./claims/depth { Setting }
import ./claims/input { is_valid_page, is_valid_story }
import ./claims/leading { fits_no_higher }
import ./claims/spots { Spot, could_run_alone, has_a_spot }
import ./make_way { has_room_to_grow, never_clash }
import ./page { Page }
import ./rect { Rect, cells_show_contact, overlap }
import ./shape { Least, Shape, shapes_of, stand_for }
import ./sheet { Sheet, highest_row, is_highest_row, is_room_for }
import ./story { Story }

part proofs/board

// `story` is the story's rank, and 0 is the most important.
pub data Block { story: Int, shape: Shape, column: Int, row: Int }

pub fn Block.rect(self) -> Rect {
  Rect { column: @column, row: @row, columns: @shape.columns, rows: @shape.rows }
}

pub fn Block.headline(self) -> Rect { Rect { ..@rect(), rows: @shape.headline_rows } }

// All that stays the same during a search.
pub type Board {
  pub readonly page: Page,
  pub readonly stories: [Story],
  // Each story's shapes.
  pub readonly shapes: List<List<Shape>>,
  // The most important story that fits among the notices, or the number of stories if none does.
  pub readonly lead: Int,
  // The row that the lead has to start at. No block may start above it.
  pub readonly top_row: Int,
  pub readonly keeps_headlines_apart: Bool,
}
  claim is_valid_page(@page) and every story in @stories { is_valid_story(story) }
  claim @shapes.size == @stories.size
    and every rank, story in @stories { are_shapes_of(@shapes[rank], story, @page) }

  claim 0 <= @lead <= @stories.size and @top_row >= 0
  claim every rank in 0..@lead { not has_a_spot(@page, @stories[rank]) }
  claim if @lead < @stories.size { is_highest_start(@page, @stories[@lead], @top_row) }

pub fn Board.new(page: Page, stories: [Story], keeps_headlines_apart: Bool) -> Board {
  proved require is_valid_page(page) and every story in stories { is_valid_story(story) }
  claim result.page == page and result.stories == stories
  claim result.keeps_headlines_apart == keeps_headlines_apart

  shapes = stories.map(story => shapes_of(story, page))
  for lead, story in stories {
    highest = highest_row(page, shapes[lead])
    proof shapes_find_the_top(page, story, shapes[lead], highest)
    top_row = highest else continue
    return Board { page, stories, shapes, lead, top_row, keeps_headlines_apart }
  }

  Board { page, stories, shapes, lead: stories.size, top_row: page.rows, keeps_headlines_apart }
}

pub fn Board.sheet(self) -> Sheet {
  Sheet { page: @page, top_row: @top_row, keeps_headlines_apart: @keeps_headlines_apart }
}

// Whether a block may join the others. A Sheet knows no stories, so this adds to its test that the
// cut is allowed, and that the lead is at the top row.
pub fn Board.allows(self, others: [Block], block: Block) -> Bool {
  claim if result and @shapes[block.story].has(block.shape) { @may_join(others, block) }
  claim if @could_take(others, block)
      and @stories[block.story].may_stop_after(block.shape.paragraphs) {
    result
  }

  @stories[block.story].may_stop_after(block.shape.paragraphs)
    and (block.story != @lead or block.row == @top_row)
    and @sheet().has_room(others, block)
}

// Whether a story fits anywhere on the page when only the notices are there.
pub fn Board.fits_alone(self, story: Int) -> Bool {
  claim if 0 <= story < @stories.size { result == has_a_spot(@page, @stories[story]) }

  highest = highest_row(@page, @shapes[story])
  proof shapes_find_the_top(@page, @stories[story], @shapes[story], highest)
  highest is not none
}
