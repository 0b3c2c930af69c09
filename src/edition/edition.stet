// The finished edition, as a caller sees it.
import ../layout { HeldOver, HoldReason }
import ../rect { Rect }
import ../shape { PlacedPicture, Placement, TextColumn, typeset, typeset_rest }
import ../story { Story }
import ./book { Book }
import ./run { Leg, Run }
import ./seat { best_run }

pub data Edition {
  pages: List<EditionPage>,
  // In order of rank.
  held_over: List<HeldOver>,
  // `paragraphs[s][p]` is what became of paragraph p of story s.
  paragraphs: List<List<EditionFate>>,
  // How much of the budget was spent.
  steps: Int,
}

pub data EditionPage {
  // In order of rank, so the first leads the page.
  blocks: List<EditionBlock>,
  // What no block or notice covers, from the top down. Holes don't overlap.
  holes: List<Rect>,
}

// The start of a story, or its continuation. The first six fields are as in a Placement.
pub data EditionBlock {
  story: Int,
  span: Int,
  block: Rect,
  headline: Rect,
  picture: PlacedPicture?,
  text_columns: List<TextColumn>,
  // The text columns count their lines from the start of this paragraph.
  first_paragraph: Int = 0,
  continued_on: JumpLine? = none,
  continued_from: JumpLine? = none,
}

// Where to print "Continued on page 2" or "Continued from page 1". `page` is the other block's,
// counting from 0.
pub data JumpLine { rect: Rect, page: Int }

// What became of one paragraph. One that's placed has its page.
pub type EditionFate = placed(Int) | trimmed | held_over

pub fn describe(book: Book, runs: [Run], steps: Int) -> Edition {
  var held_over = List<HeldOver>(), paragraphs = List<List<EditionFate>>()
  for rank, story in book.stories {
    if runs.first_where(run => run.story() == rank) is some(run) {
      paragraphs.push(List.filled_by(story.paragraph_count(), at => fate_of(run, at)))
    } else {
      reason: HoldReason = if best_run(book, [], rank) is none { :too_large } else { :no_room }
      held_over.push(HeldOver { story: rank, reason })
      paragraphs.push(List.filled(story.paragraph_count(), EditionFate.held_over))
    }
  }

  pages = List.filled_by(book.pages.size, page => describe_page(book, runs, page))
  Edition { pages, held_over, paragraphs, steps }
}

fn fate_of(run: Run, paragraph: Int) -> EditionFate {
  if paragraph < run.start.block.shape.paragraphs { return :placed(run.start.page) }
  if paragraph < run.paragraphs() { :placed(run.last().page) } else { :trimmed }
}

fn describe_page(book: Book, runs: [Run], page: Int) -> EditionPage {
  var blocks = List<EditionBlock>()
  for run in runs {
    story = book.stories[run.story()]
    if run.start.page == page { blocks.push(start_of(story, run)) }
    if run.rest is some(rest) and rest.page == page { blocks.push(rest_of(story, run.start, rest)) }
  }

  EditionPage { blocks, holes: book.pages[page].holes(blocks.map(placed => placed.block)) }
}

fn start_of(story: Story, run: Run) -> EditionBlock {
  block = run.start.block
  placed = typeset(story, block.story, block.shape, block.rect())
  continued_on = placed.jump_line.map(rect => JumpLine { rect, page: run.last().page })
  EditionBlock { ..without_jumps(placed), continued_on }
}

fn rest_of(story: Story, start: Leg, rest: Leg) -> EditionBlock {
  first_paragraph = start.block.shape.paragraphs
  placed =
    typeset_rest(story, rest.block.story, first_paragraph, rest.block.shape, rest.block.rect())
  continued_from = placed.jump_line.map(rect => JumpLine { rect, page: start.page })
  EditionBlock { ..without_jumps(placed), first_paragraph, continued_from }
}

fn without_jumps(take placed: Placement) -> EditionBlock {
  Placement { story, span, block, headline, picture, text_columns, .. } = take placed
  EditionBlock { story, span, block, headline, picture, text_columns }
}
