// The page, its fixed notices, and the space that's free around them.
import ./rect { Rect, max_measure }
import ./rules { has_no_free_cell_above, is_under_notice }
import ./valid { is_valid_page }

// Notices may overlap each other, which is how to make one that isn't a rectangle.
pub data Page { columns: Int, rows: Int, notices: List<Rect> = [] }

pub type PageFault = bad_size | bad_notice(Int)

PageFault is Shown {
  fn text(self) -> Text {
    match self {
      :bad_size => "its columns and rows must be from 1 to {max_measure}"
      :bad_notice(index) => "notice {index} is empty or isn't wholly on the page"
    }
  }
}

pub fn Page.fault(self) -> PageFault? {
  claim (result is none) == is_valid_page(self)

  if not (1 <= @columns <= max_measure and 1 <= @rows <= max_measure) { return :bad_size }
  :bad_notice(try @notices.find_where(notice => not @holds(notice)))
}

// Whether a rectangle has at least one cell, and all of its cells are on the page.
internal fn Page.holds(self, rect: Rect) -> Bool {
  1 <= rect.columns <= @columns
    and 0 <= rect.column <= @columns - rect.columns
    and 1 <= rect.rows <= @rows
    and 0 <= rect.row <= @rows - rect.rows
}

// Returns the first row with a cell that no notice covers, or the page's depth if there's none.
internal fn Page.highest_free_row(self) -> Int {
  claim has_no_free_cell_above(self, result)

  var row = 0
  while row < @rows {
    var column = 0, covered_until = @rows
    while column < @columns {
      invariant every down in row..covered_until {
        every across in 0..column { is_under_notice(self, across, down) }
      }

      notice = @notices.first_where(each => each.has_cell(column, row)) else return row
      covered_until = min(covered_until, notice.bottom())
      column = notice.right()
    }

    row = covered_until
  }

  @rows
}

// Divides what the notices and blocks leave into rectangles, from the top down and then from the
// left. Each is as wide as it can be, and then as deep.
internal fn Page.holes(self, blocks: [Rect]) -> List<Rect> {
  taken = (@notices + blocks).sorted_by(rect => rect.column)
  var edges: List<Int> = [0, @rows]
  for rect in taken { edges.extend([rect.row, rect.bottom()]) }
  edges.sort()
  edges.dedup()

  var holes = List<Rect>()
  for at in 1..edges.size {
    top = edges[at - 1]
    band = Rect { column: 0, row: top, columns: @columns, rows: edges[at] - top }
    for gap in gaps(band, taken) {
      match holes.find_last_where(hole => is_stacked_on(hole, gap)) {
        some(above) => holes[above].rows += gap.rows
        none => holes.push(gap)
      }
    }
  }

  holes
}

// Returns the free parts of a band of rows in which nothing starts or ends. `taken` is in order
// from the left.
fn gaps(band: Rect, taken: [Rect]) -> List<Rect> {
  var found = List<Rect>(), column = 0
  for rect in taken {
    if not (rect.row <= band.row < rect.bottom()) { continue }
    if rect.column > column {
      found.push(Rect { ..band, column, columns: rect.column - column })
    }

    column = max(column, rect.right())
  }

  if column < band.columns {
    found.push(Rect { ..band, column, columns: band.columns - column })
  }

  found
}

fn is_stacked_on(upper: Rect, lower: Rect) -> Bool {
  upper.bottom() == lower.row and upper.column == lower.column and upper.columns == lower.columns
}
