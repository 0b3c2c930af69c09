// Where one story runs in an edition, and how well that serves it.
import ../board { Block }
import ../shape { Least }

pub data Leg { page: Int, block: Block }

// `rest` is the continuation, if there is one.
pub data Run { start: Leg, rest: Leg? = none }

pub fn Run.story(self) -> Int { @start.block.story }

pub fn Run.last(self) -> Leg { @rest else @start }

pub fn Run.legs(self) -> List<Leg> {
  if @rest is some(rest) { [@start, rest] } else { [@start] }
}

pub fn Run.block_on(self, page: Int) -> Block? {
  if @start.page == page { return @start.block }
  if @rest?.page == page { @rest?.block } else { none }
}

// Over both blocks.
pub fn Run.paragraphs(self) -> Int { @last().block.shape.paragraphs }

pub fn Run.jump_after(self) -> Int? {
  if @rest is none { none } else { @start.block.shape.paragraphs }
}

// What a story has, or what's wanted for it. Each field matters more than all those after it.
pub data Standing {
  has_picture: Bool = false,
  paragraphs: Int = 1,
  start_page: Int = Int.max_value(),
  paragraphs_at_start: Int = 1,
  last_page: Int = Int.max_value(),
}

pub fn Run.standing(self) -> Standing {
  Standing {
    has_picture: @start.block.shape.picture is not none,
    paragraphs: @paragraphs(),
    start_page: @start.page,
    paragraphs_at_start: @start.block.shape.paragraphs,
    last_page: @last().page,
  }
}

pub fn Standing.beats(self, other: Standing) -> Bool { @key() > other.key() }

fn Standing.key(self) -> (Bool, Int, Int, Int, Int) {
  (@has_picture, @paragraphs, -@start_page, @paragraphs_at_start, -@last_page)
}

pub fn Standing.least(self) -> Least {
  Least { paragraphs: @paragraphs, needs_picture: @has_picture }
}

// Returns each page's blocks, in the order of the runs. All over this folder, that's called `laid`.
pub fn by_page(runs: [Run], page_count: Size) -> List<List<Block>> {
  claim result.size == page_count
  claim every page, blocks in result { blocks == blocks_on(runs, page) }

  var laid = List.filled(page_count, List<Block>())
  for at, run in runs {
    invariant laid.size == page_count
      and every page, blocks in laid { blocks == blocks_on(runs[..at], page) }

    laid[run.start.page].push(run.start.block)
    if run.rest is some(rest) and rest.page != run.start.page { laid[rest.page].push(rest.block) }
  }

  laid
}

pub spec fn blocks_on(runs: [Run], page: Int) -> [Block] {
  runs
    .filter(run => run.start.page == page or run.rest?.page == page)
    .map(run => if run.start.page == page { run.start.block } else { run.last().block })
}

// Gives each run whose story has one of these blocks that one, in place of its own on this page.
pub fn move_blocks(edit runs: [Run], page: Int, blocks: [Block]) {
  for edit run in runs {
    if run.block_on(page) is none { continue }
    block = blocks.first_where(each => each.story == run.story()) else continue
    if run.start.page == page { run.start.block = block } else { run.rest = Leg { page, block } }
  }
}
