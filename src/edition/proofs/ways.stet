// Why `best_run` finds room among the more important stories if there is any, and starts a lead as
// high as it can.
import ../../board { Block }
import ../../claims/cells { is_in_free_space }
import ../../claims/edition/courses { Course, could_land_alone, could_run_by_itself, has_a_course }
import ../../claims/edition/page_leads { lands_no_higher }
import ../../claims/spots { Spot }
import ../../rect { Rect, cells_show_contact, max_measure, overlap }
import ../../shape { Shape }
import ../../sheet { is_highest_row, is_room_for }
import ../book { Book, Way }
import ../run { Leg, Run, blocks_on }
import ./sound {
  has_no_room, is_led_by_first, is_open_block, is_open_course, keeps_apart, leads_rightly, may_join,
  tells_its_story,
}

// Each page is blank, or is led by a more important story than this one.
pub spec fn comes_last(book: Book, laid: [List<Block>], story: Int) -> Bool {
  0 <= story < book.stories.size and laid.size == book.pages.size and every blocks in laid {
    blocks.size == 0
      or (is_led_by_first(blocks, story)
        and blocks[0].row >= 0
        and every block in blocks { block.story < story })
  }
}

// Whether a shape has room on a page, at a row from `top_row` up to `limit`.
pub spec fn has_place(
  book: Book,
  page: Int,
  others: [Block],
  shape: Shape,
  top_row: Int,
  limit: Int,
) -> Bool {
  0 <= page < book.pages.size and any block: Block {
    block.shape == shape
      and top_row <= block.row < limit
      and book.sheet(page, 0).is_open(others, block)
  }
}

// A shape has no room from the top row down, or on a blank page, at the top row itself.
pub spec fn has_no_place(
  book: Book,
  page: Int,
  others: [Block],
  shape: Shape,
  top_row: Int,
) -> Bool {
  not has_place(book, page, others, shape, top_row, limit_on(others, top_row))
}

// The first row that's too low for a block to start at.
pub spec fn limit_on(others: [Block], top_row: Int) -> Int {
  if others.size == 0 { top_row + 1 } else { max_measure }
}

// The leg is the story's, on this page and clear of the others. It's no higher than the top row,
// and on a blank page it's just there.
pub spec fn is_placed_as_asked(
  book: Book,
  page: Int,
  top_row: Int,
  others: [Block],
  story: Int,
  leg: Leg,
) -> Bool {
  leg.page == page
    and leg.block.story == story
    and leg.block.row >= top_row
    and (others.size > 0 or leg.block.row == top_row)
    and keeps_apart(book, page, others, leg.block)
    and book.sheet(page, 0).is_open(others, leg.block)
}

// Whether one of the shapes has room above `limit`, and no higher than the page's first block.
pub spec fn fits_above(
  book: Book,
  laid: [List<Block>],
  page: Int,
  shapes: [Shape],
  limit: Int,
) -> Bool {
  others = laid.get(page) else return false
  any shape in shapes {
    has_place(book, page, others, shape, others.first()?.row else 0, limit)
  }
}

pub spec fn can_land(book: Book, laid: [List<Block>], way: Way, from: Int) -> Bool {
  any page in 0..laid.size {
    page > from and fits_above(book, laid, page, way.rests, max_measure)
  }
}

pub spec fn can_take(book: Book, laid: [List<Block>], way: Way, page: Int, limit: Int) -> Bool {
  fits_above(book, laid, page, way.starts, limit)
    and (way.jump_after is none or can_land(book, laid, way, page))
}

pub spec fn can_start(book: Book, laid: [List<Block>], story: Int, page: Int, limit: Int) -> Bool {
  ways = book.ways.get(story) else return false
  any way in ways { can_take(book, laid, way, page, limit) }
}

// On a page that was blank, neither block could start higher.
pub spec fn is_as_high(book: Book, laid: [List<Block>], run: Run) -> Bool {
  tells_its_story(book, run)
    and laid.size == book.pages.size
    and (if laid[run.start.page].size == 0 {
      not can_start(book, laid, run.story(), run.start.page, run.start.block.row)
    })
    and if run.rest is some(rest) and laid[rest.page].size == 0 {
      lands_no_higher(
        book.pages[rest.page],
        book.stories[run.story()],
        run.start.block.shape.paragraphs,
        rest.block.row,
      )
    }
}

pub spec fn can_lead_front(book: Book, laid: [List<Block>], story: Int) -> Bool {
  0 <= story < book.stories.size
    and (book.stories[story].start_page else 0) == 0
    and laid.size > 0
    and laid[0].size == 0
    and can_start(book, laid, story, 0, max_measure)
}

pub proof fn ways_are_enough_to_lead(book: Book, ahead: [Run], laid: [List<Block>], run: Run) {
  require laid.size == book.pages.size
    and every page, blocks in laid { blocks == blocks_on(ahead, page) }
  claim if comes_last(book, laid, run.story())
      and is_as_high(book, laid, run)
      and (run.start.page == 0 or not can_lead_front(book, laid, run.story())) {
    leads_rightly(book, ahead, run)
  }

  story = run.story()
  if not comes_last(book, laid, story) { return }

  prove every course: Course {
    if is_open_course(book, ahead, story, course) {
      can_start(book, laid, story, course.page, max_measure)
        and if course.spot.block.row < run.start.block.row {
          can_start(book, laid, story, course.page, run.start.block.row)
        }
    }
  } by {
    course_has_way(book, ahead, laid, story, course)
  }
}

// A shape that goes inside an open block has room at its corner.
proof fn shape_has_place(
  book: Book,
  page: Int,
  others: [Block],
  story: Int,
  shape: Shape,
  rect: Rect,
) {
  require 0 <= page < book.pages.size and is_in_free_space(book.pages[page], rect)
  require every other in others { other.story < story }
  require is_open_block(book, others, story, rect, Rect { ..rect, rows: shape.headline_rows })
  require shape.columns == rect.columns and shape.rows <= rect.rows
  claim has_place(book, page, others, shape, others.first()?.row else 0, rect.row + 1)

  block = Block { story, shape, column: rect.column, row: rect.row }
  prove every notice in book.pages[page].notices { not overlap(notice, block.rect()) } by {
    cells_show_contact(notice, rect)
  }

  prove every other in others { not book.sheet(page, 0).clash(other, block) } by {
    cells_show_contact(other.rect(), rect)
    cells_show_contact(other.headline(), block.headline())
  }
}

// On a blank page, the highest row for some shapes is the highest where one of them has a place.
pub proof fn no_place_is_higher(book: Book, page: Int, shapes: [Shape], highest: Int?) {
  require 0 <= page < book.pages.size and is_highest_row(book.pages[page], shapes, highest)
  claim every shape in shapes {
    not has_place(book, page, [], shape, 0, highest else max_measure)
  }

  claim if highest is some(row) {
    0 <= row < max_measure and any shape in shapes { has_place(book, page, [], shape, 0, row + 1) }
  }

  prove every shape in shapes {
    every room: Rect {
      if is_room_for(book.pages[page], shape, room) {
        has_place(book, page, [], shape, 0, room.row + 1)
      }
    }
  } by {
    if is_room_for(book.pages[page], shape, room) {
      shape_has_place(book, page, [], 0, shape, room)
    }
  }
}

// If a course is open to a story, then so is one of its ways, from as high on the same page.
proof fn course_has_way(book: Book, ahead: [Run], laid: [List<Block>], story: Int, course: Course) {
  require comes_last(book, laid, story)
    and every page, blocks in laid { blocks == blocks_on(ahead, page) }
  claim if is_open_course(book, ahead, story, course) {
    can_start(book, laid, story, course.page, course.spot.block.row + 1)
  }

  if not is_open_course(book, ahead, story, course) { return }
  Course { page, spot, landing_page, landing } = course
  way = book.ways[story].first_where(each => each.stands_for(book.stories[story], course))
    else return
  start = way.starts.first_where(
    each => each.span == spot.setting.span and each.rows <= spot.block.rows
  ) else return
  shape_has_place(book, page, laid[page], story, start, spot.block)
  if way.jump_after is none { return }
  rest = way.rests.first_where(
    each => each.span == landing.setting.span and each.rows <= landing.block.rows
  ) else return
  shape_has_place(book, landing_page, laid[landing_page], story, rest, landing.block)
  prove fits_above(book, laid, landing_page, way.rests, max_measure)
}

pub proof fn no_start_means_no_room(book: Book, ahead: [Run], laid: [List<Block>], story: Int) {
  require comes_last(book, laid, story)
    and every page, blocks in laid { blocks == blocks_on(ahead, page) }
  require every page in 0..book.pages.size {
    if (book.stories[story].start_page else page) == page {
      not can_start(book, laid, story, page, max_measure)
    }
  }

  claim has_no_room(book, ahead, story)

  prove every course: Course { not is_open_course(book, ahead, story, course) } by {
    course_has_way(book, ahead, laid, story, course)
    prove if is_open_course(book, ahead, story, course) {
      can_start(book, laid, story, course.page, max_measure)
    }
  }
}

// If a continuation could start at a row of a blank page, then so can one of its way's shapes.
pub proof fn landing_has_shape(book: Book, story: Int, way: Way, page: Int, spot: Spot) {
  require 0 <= story < book.stories.size
    and 0 <= page < book.pages.size
    and book.ways[story].has(way)
  claim if way.jump_after is some(first)
      and could_land_alone(book.pages[page], book.stories[story], first, spot) {
    any shape in way.rests { has_place(book, page, [], shape, 0, spot.block.row + 1) }
  }

  first = way.jump_after else return
  if not could_land_alone(book.pages[page], book.stories[story], first, spot) { return }
  shape = way.rests.first_where(
    each => each.span == spot.setting.span and each.rows <= spot.block.rows
  ) else return
  shape_has_place(book, page, [], story, shape, spot.block)
}

pub proof fn run_has_course(book: Book, run: Run) {
  require may_join(book, [], run)
  claim has_a_course(book.pages, book.stories[run.story()])

  (start, last) = (run.start, run.last())
  prove could_run_by_itself(book.pages, book.stories[run.story()], Course {
    page: start.page,
    spot: Spot { setting: start.block.shape.setting(), block: start.block.rect() },
    landing_page: last.page,
    landing: Spot { setting: last.block.shape.setting(), block: last.block.rect() },
  })
}
