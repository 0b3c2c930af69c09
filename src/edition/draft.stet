// Looks for room across an edition, by moving stories from page to page. A story that needs a place
// goes where there are cells left. If that page can't be packed, one of its stories is put out
// and needs a place in turn.
import random { Rng }
import ../board { Block }
import ../plan { place }
import ../shape { Least }
import ./book { Book, Jumps }
import ./judge { misled_story }
import ./pack { Piece, pack }
import ./run { Leg, Run, Standing, by_page }

// How often a page or a story is chosen at random, so that the search doesn't go round in circles.
const stray_chance = 0.2

// How often a story is put out of a page that has no trouble.
const shake_chance = 0.03

// Weighing this many pages for one of a story's ways takes about as long as laying a block.
const offers_per_step = 16

// Packing a page goes through all of its pieces, even if it lays none. This many count as a step.
const pieces_per_step = 32

// A piece on a page, and the fewest cells that it takes there.
data Berth { piece: Piece, page: Int, cells: Int }

// `strain` is how much harder the berths would make their pages to pack.
data Offer { start: Berth, rest: Berth?, strain: F64 }

pub data Terms {
  // What each story has to get, by rank.
  owed: List<Standing>,
  // More important stories than this stay on their pages.
  first_movable: Int,
  jumps: Jumps = :for_any,
}

pub type Draft {
  book: read Book,
  terms: read Terms,
  // For each page, in order of rank.
  berths: List<List<Berth>>,
  // A page that's waiting to be packed may lack blocks for some of its berths.
  laid: List<List<Block>>,
  to_pack: List<Int> = [],
  homeless: List<Int> = [],
  // What was put out most recently, and so shouldn't go straight back.
  last_out: Berth? = none,
}

// Each run has to give its story what it's owed.
pub fn Draft.new(book: Book, runs: [Run], terms: Terms) -> Draft {
  pages = book.pages.size
  var draft = Draft {
    book,
    terms,
    berths: List.filled(pages, List<Berth>()),
    laid: by_page(runs, pages),
  }

  for run in runs.sorted_by(each => each.story()) {
    way = book.ways[run.story()].find_where(each => each.jump_after == run.jump_after())
      else panic("a run takes one of its story's ways")
    for leg in run.legs() {
      berth = draft.berth(run.story(), way, leg.page > run.start.page, leg.page)
        else panic("the run has what's owed")
      draft.berths[leg.page].push(berth)
    }
  }

  draft
}

// Returns an edition that has these stories as well, in order of rank, if it finds one, and the
// steps that it took.
pub fn Draft.house(edit self, stories: [Int], steps: Int, edit rng: Rng) -> (List<Run>?, Int) {
  claim place.calls.size <= result.1 <= max(steps, 0)

  @homeless.extend(stories.reversed())
  var taken = 0
  while taken < steps {
    taken += 1
    if @to_pack.pop() is some(page) {
      taken += min(@berths[page].size / pieces_per_step, steps - taken)
      var packed: List<Block>? = none
      if @load(page) <= @book.free_cells[page] {
        pieces = @berths[page].map(berth => berth.piece)
        allowance = @steps_to_pack(pieces.size, steps - taken, edit rng)
        (blocks, spent) = pack(@book, @laid, page, pieces, allowance, edit rng)
        packed = blocks
        taken += spent
      }

      if packed is some(blocks) { @laid[page] = blocks } else { @relieve(page, edit rng) }
    } else if @homeless.pop() is some(story) {
      ways = @book.open_ways(story, @terms.jumps).size
      taken += min(ways * @book.pages.size / offers_per_step, steps - taken)
      offer = @best_offer(story, edit rng) else break
      @move_in(offer.start)
      if offer.rest is some(berth) { @move_in(berth) }
    } else {
      runs = @runs()
      story = misled_story(@book, runs) else return (runs, taken)
      @disturb(story, edit rng)
    }
  }

  (none, taken)
}

// Most tries at packing are short, since another page may be easier, but any length is possible.
fn Draft.steps_to_pack(self, pieces: Size, limit: Int, edit rng: Rng) -> Int {
  claim result <= limit

  if @book.pages.size == 1 { return limit }
  var steps = min(2 * (pieces + 2) * (pieces + 2), limit)
  while steps <= limit / 2 and rng.chance(0.4) { steps *= 2 }
  steps
}

fn Draft.load(self, page: Int) -> Int { @berths[page].sum(berth => berth.cells) }

// Returns none if the story couldn't get what it's owed with that piece on that page.
fn Draft.berth(self, story: Int, way: Int, is_rest: Bool, page: Int) -> Berth? {
  owed = @terms.owed[story]
  if page > owed.last_page { return none }
  var least = Least { paragraphs: owed.paragraphs }
  if not is_rest {
    if page > owed.start_page or not @book.stories[story].may_start_on(page) { return none }
    if @book.ways[story][way].jump_after is not none { least.paragraphs = 1 }
    least = Least {
      paragraphs: max(least.paragraphs, owed.paragraphs_at_start),
      needs_picture: owed.has_picture,
    }
  }

  piece = Piece { story, way, is_rest, least }
  Berth { piece, page, cells: try piece.cells_on(@book, page) }
}

// Returns the pages that a story would strain least, or none if no move would free enough cells.
fn Draft.best_offer(self, story: Int, edit rng: Rng) -> Offer? {
  strays = rng.chance(stray_chance)
  var best: Offer? = none
  for way, each in @book.open_ways(story, @terms.jumps) {
    // The best place to land after this page.
    var rest: Berth? = none, rest_strain = 0.0
    for page in reverse 0..@book.pages.size {
      if (each.jump_after is none or rest is not none)
          and @berth(story, way, false, page) is some(start)
          and @strain(start, strays, edit rng) is some(strain)
          and strain + rest_strain < (best?.strain else F64.infinity()) {
        best = Offer { start, rest, strain: strain + rest_strain }
      }

      if @berth(story, way, true, page) is some(berth)
          and @strain(berth, strays, edit rng) is some(strain)
          and (rest is none or strain < rest_strain) {
        (rest, rest_strain) = (berth, strain)
      }
    }
  }

  best
}

// Returns none if the stories that can't leave the page have too many of its cells.
fn Draft.strain(self, berth: Berth, strays: Bool, edit rng: Rng) -> F64? {
  free = @book.free_cells[berth.page]
  fixed = @berths[berth.page].sum(other => if other.piece.story < @terms.first_movable {
    other.cells
  } else {
    0
  })

  if berth.cells > free - fixed { return none }
  if strays { return rng.float() }
  if berth == @last_out { return F64.max_value() / 4.0 }
  load = F64(@load(berth.page))
  F64(free) * (crowding((load + F64(berth.cells)) / F64(free)) - crowding(load / F64(free)))
}

// How hard a page is to pack, when this share of its free cells is spoken for.
fn crowding(share: F64) -> F64 { min(share, 1.0).powi(4) + 20.0 * max(share - 1.0, 0.0) }

fn Draft.move_in(edit self, berth: Berth) {
  at = @berths[berth.page].count(other => other.piece.story < berth.piece.story)
  @berths[berth.page].insert(at, berth)
  @to_pack.push_unique(berth.page)
}

// Puts a story out of a page that couldn't be packed. A small one is likelier, since it will be
// easier to find a place for.
fn Draft.relieve(edit self, page: Int, edit rng: Rng) {
  @to_pack.push_unique(page)
  movable = @berths[page].filter(berth => berth.piece.story >= @terms.first_movable)
  strays = rng.chance(stray_chance)
  draws = movable.map(berth => rng.float() * (if strays { 1.0 } else { F64(berth.cells).powi(2) }))
  if draws.find_min_by(draw => draw) is some(at) {
    @last_out = movable[at]
    @put_out(movable[at].piece.story)
  }

  if rng.chance(shake_chance) {
    elsewhere = rng.below(@berths.size)
    story = rng.choice(@berths[elsewhere]).map(berth => berth.piece.story) else return
    if story >= @terms.first_movable { @put_out(story) }
  }
}

// Has a story that breaks rule 2 put out, or its pages packed again.
fn Draft.disturb(edit self, story: Int, edit rng: Rng) {
  for page, berths in @berths {
    if berths.any(berth => berth.piece.story == story) { @to_pack.push_unique(page) }
  }

  if story >= @terms.first_movable and rng.chance(stray_chance) { @put_out(story) }
}

fn Draft.put_out(edit self, story: Int) {
  for page in 0..@berths.size {
    at = @berths[page].find_where(berth => berth.piece.story == story) else continue
    _ = @berths[page].remove(at)
    @laid[page].retain(block => block.story != story)

    // The page has a new lead.
    if at == 0 { @to_pack.push_unique(page) }
  }

  @homeless.push(story)
}

fn Draft.runs(self) -> List<Run> {
  var legs = List<Leg>()
  for page, blocks in @laid { legs += blocks.map(block => Leg { page, block }) }
  legs.sort_by(leg => leg.block.story)
  legs.chunks_by(leg => leg.block.story).map(own => Run { start: own[0], rest: own.get(1) })
}
