// Lets a block grow where it stands, by moving the blocks below it down. That's the first half of
// rule 8, on a single page or any page of an edition.
import ./board { Block }
import ./shape { Shape }
import ./sheet { Sheet }

part proofs/make_way

// How far the blocks below go down. `as_needed` may also lift one, as far as the sheet's top row.
pub type Push = as_needed | by_its_growth

// Returns a page's blocks with one story's in another shape, or none if they wouldn't all have
// room. None of the others moves sideways, or down by more than that one has grown.
pub fn make_way(
  sheet: Sheet,
  blocks: [Block],
  block: Block,
  shape: Shape,
  push: Push,
) -> List<Block>? {
  spec has_room = push is :as_needed
    and sheet.top_row >= 0
    and never_clash(sheet, blocks)
    and has_room_to_grow(sheet, blocks, block, shape)
  claim if has_room { result is not none }

  foot = block.rect().bottom()
  var laid = blocks.filter(other => other.story != block.story and other.row < foot)
  grown = Block { ..block, shape }
  if not sheet.has_room(laid, grown) { return none }
  laid.push(grown)

  // A continued story can run more with one of its two blocks no deeper than it was.
  growth = shape.rows - block.shape.rows
  lower = blocks.filter(other => other.row >= foot).sorted_by(other => other.row)
  if growth <= 0 { return laid + lower }

  prove if has_room { are_from_the_top(sheet, lower) }
  for at, below in lower {
    invariant if has_room {
      every waiting in lower[at..] { sheet.is_open(laid, lowered(waiting, growth)) }
    }

    moved = match push {
      :as_needed => sheet.highest_block(laid, below.story, below.shape, below.column)
      :by_its_growth => Block { ..below, row: below.row + growth }
    }

    if moved.row > below.row + growth or not sheet.page.holds(moved.rect()) { return none }
    if push is :by_its_growth and not sheet.has_room(laid, moved) { return none }
    laid.push(moved)
  }

  laid
}
