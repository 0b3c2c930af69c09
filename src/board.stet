// Where a story's block may go, given the notices and the other blocks.
import ./page { Page }
import ./rect { Rect }
import ./rules { has_no_free_cell_above, is_in_free_space, never_side_by_side, share_no_cell }
import ./shape { Shape, shapes_of }
import ./story { Story }
import ./valid { is_valid_page, is_valid_story }

// `story` is the story's rank, and 0 is the most important.
pub data Block { story: Int, shape: Shape, column: Int, row: Int }

pub fn Block.rect(self) -> Rect {
  Rect { column: @column, row: @row, columns: @shape.columns, rows: @shape.rows }
}

pub fn Block.headline(self) -> Rect { Rect { ..@rect(), rows: @shape.headline_rows } }

// All that stays the same during a search.
pub type Board {
  pub readonly page: Page,
  pub readonly stories: [Story],
  // Each story's shapes.
  pub readonly shapes: List<List<Shape>>,
  pub readonly top_row: Int,
  pub readonly keeps_headlines_apart: Bool,
}
  claim has_no_free_cell_above(@page, @top_row)
  claim is_valid_page(@page) and every story in @stories { is_valid_story(story) }
  claim @shapes.size == @stories.size and every rank, story in @stories {
    every shape in @shapes[rank] { shape.suits(story) }
  }

pub fn Board.new(page: Page, stories: [Story], keeps_headlines_apart: Bool) -> Board {
  proved require is_valid_page(page) and every story in stories { is_valid_story(story) }
  claim result.page == page and result.stories == stories
  claim result.keeps_headlines_apart == keeps_headlines_apart

  shapes = stories.map(story => shapes_of(story, page))
  Board { page, stories, shapes, top_row: page.highest_free_row(), keeps_headlines_apart }
}

// Whether a block may join the others. Every block in a finished layout has passed this test.
pub fn Board.allows(self, others: [Block], block: Block) -> Bool {
  claim if result and @shapes[block.story].has(block.shape) { @may_join(others, block) }

  @stories[block.story].may_stop_after(block.shape.paragraphs)
    and @page.holds(block.rect())
    and (block.row == @top_row or others.any(other => other.story < block.story))
    and not @page.notices.any(notice => notice.overlaps(block.rect()))
    and others.all(other => @row_clear_of(other, block) == block.row)
}

// Returns the block at the highest row of a column where nothing is in its way. It may hang off the
// bottom of the page.
pub fn Board.highest_block(self, others: [Block], story: Int, shape: Shape, column: Int) -> Block {
  claim result.story == story and result.shape == shape

  var block = Block { story, shape, column, row: @top_row }
  loop {
    start = block.row
    for notice in @page.notices {
      if notice.overlaps(block.rect()) { block.row = notice.bottom() }
    }

    for other in others { block.row = @row_clear_of(other, block) }
    if block.row == start { return block }
  }
}

// Returns the row that a block has to move down to because of another, or else its own row.
inline fn Board.row_clear_of(self, other: Block, block: Block) -> Int {
  if other.rect().overlaps(block.rect()) { return other.rect().bottom() }
  if @keeps_headlines_apart and other.headline().is_beside(block.headline()) {
    return other.headline().bottom()
  }

  block.row
}

// Returns the next column that's worth trying for a block's left edge. At any column in between, a
// block that fits would also fit one column to the left.
pub fn Board.next_column(self, others: [Block], column: Int) -> Int {
  var next = @page.columns
  for notice in @page.notices {
    if notice.right() > column { next = min(next, notice.right()) }
  }

  for other in others {
    right = other.rect().right()
    if right > column { next = min(next, right) }

    // A gap of one column is enough to keep two headlines apart.
    if right == column { return column + 1 }
  }

  next
}

// Whether a story fits anywhere on the page when only the notices are there.
pub fn Board.fits_alone(self, story: Int) -> Bool {
  var column = 0
  while column < @page.columns {
    if @shapes[story].any(shape => @page.holds(@highest_block([], story, shape, column).rect())) {
      return true
    }

    column = @next_column([], column)
  }

  false
}

// What `allows` guarantees of a block that has one of its story's shapes.
pub spec fn Board.may_join(self, others: [Block], block: Block) -> Bool {
  @is_sound_alone(block)
    and (others.size > 0 or block.row == @top_row)
    and every other in others { @are_sound_together(other, block) }
}

// What holds of a finished page's blocks.
pub spec fn Board.is_sound(self, blocks: [Block]) -> Bool {
  (blocks.size == 0 or blocks[0].row == @top_row)
    and (every block in blocks { @is_sound_alone(block) })
    and every i in 0..blocks.size {
      every j in 0..i {
        blocks[j].story < blocks[i].story and @are_sound_together(blocks[j], blocks[i])
      }
    }
}

spec fn Board.is_sound_alone(self, block: Block) -> Bool {
  0 <= block.story < @stories.size
    and @stories[block.story].may_stop_after(block.shape.paragraphs)
    and block.shape.suits(@stories[block.story])
    and is_in_free_space(@page, block.rect())
}

spec fn Board.are_sound_together(self, a: Block, b: Block) -> Bool {
  share_no_cell(a.rect(), b.rect())
    and if @keeps_headlines_apart { never_side_by_side(a.headline(), b.headline()) }
}
