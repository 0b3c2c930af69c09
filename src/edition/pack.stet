// Looks for a way to fit a given set of blocks on one page of an edition.
import random { Rng }
import ../board { Block }
import ../plan { Pick, place, plan_of }
import ../shape { Least, Shape, shallowest_at_each_span }
import ../walk { first_that_fits }
import ./book { Book }
import ./lead { landing_row, start_row }
import ./leg { best_leg }

// A block that's wanted: the start or the rest of one of a story's ways, and what it has to run.
pub data Piece { story: Int, way: Int, is_rest: Bool, least: Least }

fn Piece.shapes(self, book: Book) -> [Shape] {
  if @is_rest { book.ways[@story][@way].rests } else { book.ways[@story][@way].starts }
}

// Returns the fewest cells that it can take on a page, or none if it fits nowhere among the
// notices.
pub fn Piece.cells_on(self, book: Book, page: Int) -> Int? {
  var fewest: Int? = none
  for shape in @shapes(book) {
    if not shape.runs(@least) or (fewest is some(cells) and cells <= shape.area()) { continue }
    if book.pages[page].highest_room(shape.columns, shape.rows) is not none {
      fewest = shape.area()
    }
  }

  fewest
}

// Returns a block for each of a page's pieces, if it finds room for them all, and the steps that it
// took. The pieces are in order of rank, and `laid` has the blocks of those that had one before.
pub fn pack(
  book: Book,
  laid: [List<Block>],
  page: Int,
  pieces: [Piece],
  steps: Int,
  edit rng: Rng,
) -> (List<Block>?, Int) {
  claim place.calls.size <= result.1 <= max(steps, 0)

  lead = pieces.first() else return (some([]), 0)
  top_row = row_to_lead(book, laid, page, lead) else return (none, 0)
  shapes = pieces.map(
    piece => tightest(
      book,
      page,
      piece,
      if piece == lead { top_row } else { book.pages[page].rows },
    )
  )
  if shapes.any(each => each.is_empty()) { return (none, 0) }

  // From here on, a story goes by its position among the pieces.
  before = laid[page].map(block => Block {
    ..block,
    story: pieces.partition_point(piece => piece.story < block.story),
  })

  var found = add_to_holes(book, page, top_row, shapes, copy before), taken = 0
  if found is none and steps > before.size + pieces.size {
    sheet = book.sheet(page, top_row)
    plan = tightened(plan_of(sheet, before), shapes)
    (found, taken) = first_that_fits(sheet, shapes, plan, steps - before.size, edit rng)
    taken += before.size
  }

  blocks = found else return (none, taken)
  (blocks.map(block => Block { ..block, story: pieces[block.story].story }), taken)
}

fn row_to_lead(book: Book, laid: [List<Block>], page: Int, piece: Piece) -> Int? {
  if not piece.is_rest { return start_row(book, laid, piece.story, page) }
  landing_row(book, laid, piece.story, book.ways[piece.story][piece.way], page)
}

// Returns a piece's shallowest shape at each span where the notices let it start by `last_row`.
fn tightest(book: Book, page: Int, piece: Piece, last_row: Int) -> List<Shape> {
  shallowest_at_each_span(piece.shapes(book).filter(shape => shape.runs(piece.least))).filter(
    shape => book.pages[page].highest_room(shape.columns, shape.rows) is some(room)
      and room.row <= last_row
  )
}

// Gives each story that has no block a hole, if the others can stay where they are.
fn add_to_holes(
  book: Book,
  page: Int,
  top_row: Int,
  shapes: [List<Shape>],
  take blocks: List<Block>,
) -> List<Block>? {
  if blocks.any(block => block.row < top_row or (block.story == 0 and block.row > top_row)) {
    return none
  }

  var is_laid = List.filled(shapes.size, false)
  for block in blocks { is_laid[block.story] = true }
  for story, own in shapes {
    if is_laid[story] { continue }
    leg = try best_leg(book, page, top_row, blocks, story, own)
    blocks.push(leg.block)
  }

  blocks
}

// Returns the plan with every story in it, in one of its given shapes, and with the lead first.
fn tightened(plan: [Pick], shapes: [List<Shape>]) -> List<Pick> {
  var picks = copy plan, positions = List<Int?>.filled(shapes.size, none)
  for at, pick in plan { positions[pick.story] = at }
  for story, own in shapes {
    at = positions[story]
    span = at.map(index => plan[index].shape.span)
    shape = own.min_by(each => (each.span != span, each.area())) else panic("it has a shape")
    if at is some(index) { picks[index].shape = shape } else { picks.push(Pick { story, shape }) }
  }

  picks.sorted_by(pick => pick.story != 0)
}
