// The page, its fixed notices, and the space that's free around them.
import ./claims/cells {
  are_the_holes, covers, is_covered, is_in_free_space, is_on_page, is_under_notice, layers,
}
import ./claims/input { is_valid_page }
import ./rect { Rect, max_measure, overlap }

part proofs/page

pub data Page {
  columns: Int,
  rows: Int,
  // These may overlap each other, which is how to make one that isn't a rectangle.
  notices: List<Rect> = [],
  // If true, an edition may leave the page out when no part of a story is on it.
  is_spare: Bool = false,
}

pub type PageFault = bad_size | bad_notice(Int)

PageFault is Shown {
  fn text(self) -> Text {
    match self {
      :bad_size => "its columns and rows must be from 1 to {max_measure}"
      :bad_notice(index) => "notice {index} is empty or isn't wholly on the page"
    }
  }
}

pub fn Page.fault(self) -> PageFault? {
  claim (result is none) == is_valid_page(self)

  if not (1 <= @columns <= max_measure and 1 <= @rows <= max_measure) { return :bad_size }
  :bad_notice(try @notices.find_where(notice => not @holds(notice)))
}

// Whether a rectangle has at least one cell, and all of its cells are on the page.
internal fn Page.holds(self, rect: Rect) -> Bool {
  1 <= rect.columns <= @columns
    and 0 <= rect.column <= @columns - rect.columns
    and 1 <= rect.rows <= @rows
    and 0 <= rect.row <= @rows - rect.rows
}

// Returns the highest place on the page for a rectangle of this size that no notice overlaps.
internal fn Page.highest_room(self, columns: Int, rows: Int) -> Rect? {
  proved require is_valid_page(self) and columns >= 1 and rows >= 1
  claim if result is some(room) {
    room.columns == columns and room.rows == rows and is_in_free_space(self, room)
  }

  claim @has_no_room_above(columns, rows, result?.row else @rows)

  var row = 0
  while row <= @rows - rows {
    invariant row >= 0 and @has_no_room_above(columns, rows, row)

    var column = 0, blocked_until = @rows
    while column <= @columns - columns {
      invariant column >= 0 and blocked_until > row

      // The notices passed so far shut these columns until the first of them ends.
      invariant every down in row..blocked_until {
        every across in 0..column {
          @is_blocked(Rect { column: across, row: down, columns, rows })
        }
      }

      room = Rect { column, row, columns, rows }
      notice = @notices.first_where(each => each.overlaps(room)) else return room
      blocked_until = min(blocked_until, notice.bottom())
      column = notice.right()
    }

    row = blocked_until
  }

  none
}

// How many cells the notices leave. They may overlap, so their areas can't just be added up.
internal fn Page.free_cells(self) -> Int {
  proved require is_valid_page(self)

  @holes([]).sum(hole => hole.area())
}

// Divides what the notices and blocks leave into rectangles, from the top down and then from the
// left. Each is as wide as it can be, and then as deep.
internal fn Page.holes(self, blocks: [Rect]) -> List<Rect> {
  proved require is_valid_page(self) and every block in blocks { is_on_page(self, block) }
  claim are_the_holes(self, blocks, result)

  taken = (@notices + blocks).sorted_by(rect => rect.column)
  prove every rect in taken { is_on_page(self, rect) }
  var edges: List<Int> = [0, @rows]
  for at, rect in taken {
    invariant are_edges(self, taken[..at], edges)

    edges.extend([rect.row, rect.bottom()])
  }

  edges.sort()
  prove are_edges(self, taken, edges)
  edges.dedup()
  prove are_edges(self, taken, edges)

  var holes = List<Rect>()
  for at in 1..edges.size {
    invariant every row in 0..@rows {
      every column in 0..@columns {
        layers(holes, column, row)
          == Int(row < edges[at - 1] and not is_covered(taken, column, row))
      }
    }

    top = edges[at - 1]
    band = Rect { column: 0, row: top, columns: @columns, rows: edges[at] - top }
    found = free_slices(band, taken)
    spec before = holes
    for done, gap in found {
      invariant every hole in holes { is_on_page(self, hole) }
      invariant every row in 0..@rows {
        every column in 0..@columns {
          layers(holes, column, row)
            == layers(before, column, row) + layers(found[..done], column, row)
        }
      }

      match holes.find_last_where(hole => is_stacked_on(hole, gap)) {
        some(above) => holes[above].rows += gap.rows
        none => holes.push(gap)
      }
    }
  }

  prove every row in 0..@rows {
    every column in 0..@columns {
      is_covered(taken, column, row)
        == (is_under_notice(self, column, row) or is_covered(blocks, column, row))
    }
  }

  holes
}

// Returns the free parts of a band of rows in which nothing starts or ends. `taken` is in order
// from the left.
fn free_slices(band: Rect, taken: [Rect]) -> List<Rect> {
  proved require band.column == 0 and band.rows >= 1
  proved require every at, rect in taken {
    0 <= rect.column < rect.column + rect.columns <= band.columns
      and not (band.row < rect.row < band.row + band.rows)
      and not (band.row < rect.row + rect.rows < band.row + band.rows)
      and every earlier in taken[..at] { earlier.column <= rect.column }
  }

  claim every gap in result { is_slice_of(gap, band) }
  claim every row: Int {
    every across in 0..band.columns {
      layers(result, across, row)
        == Int(covers(band, across, row) and not is_covered(taken, across, row))
    }
  }

  var found = List<Rect>(), column = 0
  for at, rect in taken {
    invariant column >= 0 and every gap in found { is_slice_of(gap, band) }
    invariant every earlier in taken[..at] {
      if earlier.row <= band.row < earlier.row + earlier.rows {
        earlier.column + earlier.columns <= column
      }
    }

    invariant every row: Int {
      every across in 0..band.columns {
        layers(found, across, row) == Int(
          across < column and covers(band, across, row) and not is_covered(taken, across, row)
        )
      }
    }

    if not (rect.row <= band.row < rect.bottom()) { continue }
    if rect.column > column {
      found.push(Rect { ..band, column, columns: rect.column - column })
    }

    column = max(column, rect.right())
  }

  if column < band.columns {
    found.push(Rect { ..band, column, columns: band.columns - column })
  }

  found
}

fn is_stacked_on(upper: Rect, lower: Rect) -> Bool {
  upper.bottom() == lower.row and upper.column == lower.column and upper.columns == lower.columns
}
