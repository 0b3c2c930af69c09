// A layout in a form that's easy to vary: an order of stories, with a shape for each. Each block in
// turn goes as high as it can, so any plan gives blocks that don't overlap, though they may run off
// the bottom of the page.
import random { Rng }
import ./board { Block }
import ./shape { Shape }
import ./sheet { Sheet }

// With no column, the block goes in whichever one lets it start highest.
pub data Pick { story: Int, shape: Shape, column: Int? = none }

// Returns a plan for blocks that are on the page. Its first pick is the lead story.
pub fn plan_of(sheet: Sheet, blocks: [Block]) -> List<Pick> {
  claim place.calls.size <= blocks.size

  lead = blocks.min_by(block => block.story)?.story
  in_order = blocks.sorted_by(block => (block.story != lead, block.row, block.column))
  List.filled_by(in_order.size, at => {
    Block { story, shape, column, .. } = in_order[at]
    loose = Pick { story, shape }
    if place(sheet, in_order[..at], loose).column == column {
      loose
    } else {
      Pick { ..loose, column }
    }
  })
}

// Returns the block for the first of a plan's picks that isn't laid yet. It can't start above one
// that was as wide and no deeper, and had the choice of columns, so a crowded page's top is
// skipped.
pub fn place_next(sheet: Sheet, plan: [Pick], laid: [Block]) -> Block {
  claim place.calls.size <= 1

  pick = plan[laid.size]
  forerunner = plan[..laid.size].find_last_where(earlier => {
    earlier.column is none
      and earlier.shape.columns == pick.shape.columns
      and earlier.shape.headline_rows == pick.shape.headline_rows
      and earlier.shape.rows <= pick.shape.rows
  })

  top_row = forerunner.map(at => laid[at].row) else sheet.top_row
  first = laid.find_where(block => block.rect().bottom() > top_row) else laid.size
  place(Sheet { ..sheet, top_row }, laid[first..], pick)
}

// Returns the block for a pick that follows some others.
pub fn place(sheet: Sheet, earlier: [Block], pick: Pick) -> Block {
  last_column = sheet.page.columns - pick.shape.columns
  if pick.column is some(column) {
    return sheet.highest_block(earlier, pick.story, pick.shape, min(column, last_column))
  }

  var best = sheet.highest_block(earlier, pick.story, pick.shape, 0)
  var column = sheet.next_column(earlier, 0)
  while column <= last_column and best.row > sheet.top_row {
    block = sheet.highest_block(earlier, pick.story, pick.shape, column)
    if block.row < best.row { best = block }
    column = sheet.next_column(earlier, column)
  }

  best
}

// Makes one random change, choosing among `shapes` for each story. The lead story stays first.
pub fn vary(edit plan: List<Pick>, shapes: [List<Shape>], page_columns: Int, edit rng: Rng) {
  at = rng.below(plan.size)
  options = shapes[plan[at].story]
  match rng.below(if at == 0 { 5 } else { 8 }) {
    0 | 1 => plan[at].shape = options[rng.below(options.size)]

    // The next shape in the list usually has a paragraph more or less.
    2 => if options.find(plan[at].shape) is some(index) {
      plan[at].shape =
        options[(index + (if rng.chance(0.5) { 1 } else { -1 })).floor_mod(options.size)]
    }
    3 => plan[at].column = rng.below(page_columns - plan[at].shape.columns + 1)
    4 => plan[at].column = none
    5 => plan.swap(at, 1 + rng.below(plan.size - 1))
    else => {
      moved = plan.remove(at)
      plan.insert(1 + rng.below(plan.size), Pick { ..moved, column: none })
    }
  }
}
