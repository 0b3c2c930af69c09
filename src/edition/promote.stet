// Once the stories are chosen, gives each a better standing where there's room for that.
part of search

// A search that fails spends all of its share, so none gets more than one of this many parts of the
// steps that are left.
const fewest_parts = 4

// What's printed matters more than its page, so a search that would give back a picture or a
// paragraph gets up to this many times the steps of one that would only move a story.
const weight_of_a_cut = 8

// The turn of the story that has `runs[at]`.
data Turn {
  at: Int,
  // The most that it could take, if those that have had their turn keep what they have, and those
  // that are waiting get the least that they may.
  cells: i128,
  // Where the steps for all of the turns run out.
  last_step: Int,
}

// Gives each story in turn the best standing that it can, while the more important ones keep
// theirs and the less important ones still run.
fn Search.promote_each(edit self, steps: Int) {
  claim place.calls.size <= @steps - old @steps <= max(steps, 0)

  last_step = @steps + max(steps, 0)
  var cells_left =
    total_free_cells(@book) - @runs.sum(run => i128(cells_for(@book, run, Standing {})))
  for at in 0..@runs.size {
    if @steps == last_step { return }
    turn = Turn { at, cells: cells_left + cells_for(@book, @runs[at], Standing {}), last_step }
    @take_from_lesser(turn)
    for aim in Aim.all {
      while aim.beyond(@runs[at].standing()) is some(wanted) and @grant(turn, wanted) {}
    }

    cells_left = turn.cells - cells_for(@book, @runs[at], @runs[at].standing())
  }
}

// In the order that they matter.
type Aim = picture | more_paragraphs | earlier_start | later_jump | nearer_landing

// The least standing that's better in this respect, and as good in those that matter more, if any.
fn Aim.beyond(self, now: Standing) -> Standing? {
  as_full = Standing { has_picture: now.has_picture, paragraphs: now.paragraphs }
  match self {
    :picture => Standing { has_picture: true }
    :more_paragraphs => Standing { ..as_full, paragraphs: now.paragraphs + 1 }
    :earlier_start if now.start_page == 0 => none
    :earlier_start => Standing { ..as_full, start_page: now.start_page - 1 }
    :later_jump | :nearer_landing if now.last_page == now.start_page => none
    :later_jump => Standing {
      ..as_full,
      start_page: now.start_page,
      paragraphs_at_start: now.paragraphs_at_start + 1,
    }
    :nearer_landing => Standing { ..now, last_page: now.last_page - 1 }
  }
}

// Gives a story the best run that the more important ones have left, if there's room elsewhere for
// those in its way. That often does in one move what `grant` would do in many.
fn Search.take_from_lesser(edit self, turn: Turn) {
  claim place.calls.size <= @steps - old @steps and @steps <= max(old @steps, turn.last_step)

  book = @book
  at = turn.at
  best = best_run(book, @runs[..at], @runs[at].story()) else panic("its own run is there to take")
  terms = @terms_for(turn, best.standing()) else return
  lesser = @runs[at + 1..]
  kept = @runs[..at] + [best] + lesser.filter(run => are_apart(book, best, run))
  in_the_way = lesser.filter(run => not are_apart(book, best, run)).map(run => run.story())
  _ = @house(terms, kept, in_the_way, @share(turn, best.standing()))
}

// Looks for an edition in which the story has what's wanted, and returns whether it found one.
fn Search.grant(edit self, turn: Turn, wanted: Standing) -> Bool {
  claim place.calls.size <= @steps - old @steps and @steps <= max(old @steps, turn.last_step)

  terms = @terms_for(turn, wanted) else return false
  share = @share(turn, wanted)
  @house(terms, @runs[..turn.at] + @runs[turn.at + 1..], [@runs[turn.at].story()], share)
}

// A move gets an even share with the stories that are waiting for their turn.
fn Search.share(self, turn: Turn, wanted: Standing) -> Int {
  claim result <= max(turn.last_step - @steps, 0)

  waiting = @runs.size - turn.at
  is_only_a_move = wanted.least() == @runs[turn.at].standing().least()
  parts = if is_only_a_move { waiting } else { waiting / weight_of_a_cut }
  (turn.last_step - @steps) / max(parts, fewest_parts)
}

// Returns none if the story is already as well off, or the edition hasn't the cells for it.
fn Search.terms_for(self, turn: Turn, wanted: Standing) -> Terms? {
  if not wanted.beats(@runs[turn.at].standing()) { return none }
  story = @runs[turn.at].story()
  if (try fewest_cells(@book, story, wanted)) > turn.cells { return none }
  var terms = @terms(story)
  terms.owed[story] = Standing {
    ..wanted,
    start_page: min(wanted.start_page, terms.owed[story].start_page),
  }

  terms
}

// `fewest_cells`, for a story whose run has at least what's owed.
fn cells_for(book: Book, run: Run, owed: Standing) -> Int {
  fewest_cells(book, run.story(), owed) else panic("the run has what's owed")
}
