// Why moving each block only as far as it has to go finds room, if moving them all down does.
part of make_way

// With one block in a longer shape, and those below it moved down as far, nothing is in the way of
// any that changed.
pub spec fn has_room_to_grow(sheet: Sheet, blocks: [Block], block: Block, longer: Shape) -> Bool {
  grown = Block { ..block, shape: longer }
  foot = block.row + block.shape.rows
  upper = blocks.filter(other => other.story != block.story and other.row < foot)
  sheet.is_open(upper, grown) and every other in blocks {
    if other.row >= foot {
      sheet.is_open(upper + [grown], lowered(other, longer.rows - block.shape.rows))
    }
  }
}

// A row that an Int can't count is off the page.
pub spec fn lowered(block: Block, rows: Int) -> Block {
  Block { ..block, row: Int.of(block.row + rows) else -1 }
}

// No two blocks clash, or have the same story.
pub spec fn never_clash(sheet: Sheet, blocks: [Block]) -> Bool {
  blocks.all_distinct(block => block.story) and every a in blocks {
    every b in blocks {
      if a.story != b.story { not sheet.clash(a, b) }
    }
  }
}

// Each block is clear of those before it, and starts no higher.
spec fn are_from_the_top(sheet: Sheet, blocks: [Block]) -> Bool {
  every at, block in blocks {
    every earlier in blocks[..at] { earlier.row <= block.row and not sheet.clash(earlier, block) }
  }
}
