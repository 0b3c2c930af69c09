// Why closing up the pages changes nothing but their numbers.
part of spare

// The positions are in order, and are just those below `end` that aren't spare or that a run needs.
pub spec fn are_pages_to_print(book: Book, runs: [Run], positions: [Int], end: Int) -> Bool {
  is_rising(positions)
    and (every position in positions { 0 <= position < end })
    and every position in 0..end { positions.has(position) == is_to_print(book, runs, position) }
}

pub spec fn is_rising(positions: [Int]) -> Bool {
  every number, later in positions {
    every earlier in positions[..number] { earlier < later }
  }
}

pub spec fn is_to_print(book: Book, runs: [Run], position: Int) -> Bool {
  page = book.pages.get(position) else return false
  not page.is_spare or any run in runs { is_needed_by(book, run, position) }
}

pub spec fn is_needed_by(book: Book, run: Run, position: Int) -> Bool {
  run.start.page == position
    or run.rest?.page == position
    or (book.stories.get(run.story()) is some(story)
      and story.start_page is some(tie)
      and position < tie)
}

pub spec fn is_renumbering(printed: Run, run: Run, positions: [Int]) -> Bool {
  printed.start.block == run.start.block
    and printed.rest?.block == run.rest?.block
    and positions.get(printed.start.page) == run.start.page
    and positions.get(printed.last().page) == run.last().page
}

pub spec fn are_renumberings(printed: [Run], runs: [Run], positions: [Int]) -> Bool {
  printed.size == runs.size
    and every at, run in runs { is_renumbering(printed[at], run, positions) }
}

// If no page up to this one is left out, its number is its position.
proof fn keeps_its_number(positions: [Int], page: Int) {
  require is_rising(positions) and every position in positions { position >= 0 }
  require page >= 0 and every position in 0..=page { positions.has(position) }
  claim page < positions.size and every number in 0..=page { positions[number] == number }

  if page > 0 { keeps_its_number(positions, page - 1) }
}

pub proof fn still_tells_its_story(
  book: Book,
  runs: [Run],
  positions: [Int],
  run: Run,
  printed: Run,
) {
  require are_pages_to_print(book, runs, positions, book.pages.size)
  require runs.has(run) and tells_its_story(book, run) and is_renumbering(printed, run, positions)
  claim tells_its_story(book, printed)

  no_number_is_higher(positions, printed.last().page)
  if book.stories[run.story()].start_page is some(tie) { keeps_its_number(positions, tie) }
}

proof fn no_number_is_higher(positions: [Int], number: Int) {
  require is_rising(positions) and every position in positions { position >= 0 }
  require 0 <= number < positions.size
  claim number <= positions[number]

  if number > 0 { no_number_is_higher(positions, number - 1) }
}

pub proof fn same_blocks(printed: [Run], runs: [Run], positions: [Int], number: Int) {
  require is_rising(positions) and are_renumberings(printed, runs, positions)
  require 0 <= number < positions.size
  claim blocks_on(printed, number) == blocks_on(runs, positions[number])

  if runs.size == 0 { return }
  last = runs.size - 1
  same_blocks(printed[..last], runs[..last], positions, number)
}
