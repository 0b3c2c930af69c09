// Where a story's block may go, given the notices and the other blocks.
import ./claims/cells { is_in_free_space, is_on_page, never_side_by_side, share_no_cell }
import ./claims/depth { Setting }
import ./claims/input { is_valid_page, is_valid_story }
import ./claims/leading { fits_no_higher }
import ./claims/spots { Spot, could_run_alone, has_a_spot }
import ./make_way { has_room_to_grow, never_clash }
import ./page { Page }
import ./rect { Rect, adjoin, cells_show_contact, overlap }
import ./shape { Least, Shape, shapes_of, stand_for }
import ./sheet { Sheet, highest_row, is_highest_row, is_room_for }
import ./story { Story }

part proofs/board

// `story` is the story's rank, and 0 is the most important.
pub data Block { story: Int, shape: Shape, column: Int, row: Int }

pub fn Block.rect(self) -> Rect {
  Rect { column: @column, row: @row, columns: @shape.columns, rows: @shape.rows }
}

pub fn Block.headline(self) -> Rect { Rect { ..@rect(), rows: @shape.headline_rows } }

// All that stays the same during a search.
pub type Board {
  pub readonly page: Page,
  pub readonly stories: [Story],
  // Each story's shapes.
  pub readonly shapes: List<List<Shape>>,
  // The most important story that fits among the notices, or the number of stories if none does.
  pub readonly lead: Int,
  // The row that the lead has to start at. No block may start above it.
  pub readonly top_row: Int,
  pub readonly keeps_headlines_apart: Bool,
}
  claim is_valid_page(@page) and every story in @stories { is_valid_story(story) }
  claim @shapes.size == @stories.size
    and every rank, story in @stories { are_shapes_of(@shapes[rank], story, @page) }

  claim 0 <= @lead <= @stories.size and @top_row >= 0
  claim every rank in 0..@lead { not has_a_spot(@page, @stories[rank]) }
  claim if @lead < @stories.size { is_highest_start(@page, @stories[@lead], @top_row) }

pub fn Board.new(page: Page, stories: [Story], keeps_headlines_apart: Bool) -> Board {
  proved require is_valid_page(page) and every story in stories { is_valid_story(story) }
  claim result.page == page and result.stories == stories
  claim result.keeps_headlines_apart == keeps_headlines_apart

  shapes = stories.map(story => shapes_of(story, page))
  for lead, story in stories {
    highest = highest_row(page, shapes[lead])
    proof shapes_find_the_top(page, story, shapes[lead], highest)
    top_row = highest else continue
    return Board { page, stories, shapes, lead, top_row, keeps_headlines_apart }
  }

  Board { page, stories, shapes, lead: stories.size, top_row: page.rows, keeps_headlines_apart }
}

pub fn Board.sheet(self) -> Sheet {
  Sheet { page: @page, top_row: @top_row, keeps_headlines_apart: @keeps_headlines_apart }
}

// Whether a block may join the others. A Sheet knows no stories, so this adds to its test that the
// cut is allowed, and that the lead is at the top row.
pub fn Board.allows(self, others: [Block], block: Block) -> Bool {
  claim if result and @shapes[block.story].has(block.shape) { @may_join(others, block) }
  claim if @could_take(others, block)
      and @stories[block.story].may_stop_after(block.shape.paragraphs) {
    result
  }

  @stories[block.story].may_stop_after(block.shape.paragraphs)
    and (block.story != @lead or block.row == @top_row)
    and @sheet().has_room(others, block)
}

// Whether a story fits anywhere on the page when only the notices are there.
pub fn Board.fits_alone(self, story: Int) -> Bool {
  claim if 0 <= story < @stories.size { result == has_a_spot(@page, @stories[story]) }

  highest = highest_row(@page, @shapes[story])
  proof shapes_find_the_top(@page, @stories[story], @shapes[story], highest)
  highest is not none
}

// Each of the first `count` stories has a block, or else no room among the more important ones that
// do.
pub spec fn Board.is_full(self, blocks: [Block], count: Int) -> Bool {
  every story in 0..count {
    (any block in blocks { block.story == story })
      or @has_no_room(blocks.filter(block => block.story < story), story, Least {})
  }
}

// The block's story has no room to run more of itself, anywhere while the rest of the blocks stay
// put, or where it stands while those below it move down.
pub spec fn Board.runs_all_it_can(self, blocks: [Block], block: Block) -> Bool {
  @has_no_hole_for_more(blocks, block) and @has_no_room_to_grow(blocks, block)
}

pub spec fn Board.has_no_hole_for_more(self, blocks: [Block], block: Block) -> Bool {
  @has_no_room(
    blocks.filter(other => other.story != block.story),
    block.story,
    block.shape.and_more(),
  )
}

pub spec fn Board.has_no_room_to_grow(self, blocks: [Block], block: Block) -> Bool {
  0 <= block.story < @shapes.size and every shape in @shapes[block.story] {
    if shape.is_longer_than(block.shape) { not has_room_to_grow(@sheet(), blocks, block, shape) }
  }
}

// Whether the story has no shape that runs this much and could join the others.
pub spec fn Board.has_no_room(self, others: [Block], story: Int, least: Least) -> Bool {
  0 <= story < @shapes.size and every shape in @shapes[story] {
    if shape.runs(least) { @has_no_room_for(others, story, shape) }
  }
}

// What `allows` guarantees of a block that has one of its story's shapes.
pub spec fn Board.may_join(self, others: [Block], block: Block) -> Bool {
  @is_sound_alone(block) and every other in others { @are_sound_together(other, block) }
}

// What holds of a finished page's blocks.
pub spec fn Board.is_sound(self, blocks: [Block]) -> Bool {
  (every block in blocks { @is_sound_alone(block) }) and every i in 0..blocks.size {
    every j in 0..i {
      blocks[j].story < blocks[i].story and @are_sound_together(blocks[j], blocks[i])
    }
  }
}

spec fn Board.is_sound_alone(self, block: Block) -> Bool {
  0 <= block.story < @stories.size
    and @stories[block.story].may_stop_after(block.shape.paragraphs)
    and block.shape.suits(@stories[block.story])
    and is_in_free_space(@page, block.rect())
    and block.row >= @top_row
    and if block.story == @lead { block.row == @top_row }
}

pub spec fn Board.are_sound_together(self, a: Block, b: Block) -> Bool {
  share_no_cell(a.rect(), b.rect())
    and if @keeps_headlines_apart { never_side_by_side(a.headline(), b.headline()) }
}
