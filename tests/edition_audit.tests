// Checks a finished edition against the rules in NOTES.md.
import pagefit { Edition, EditionBlock, EditionFate, HeldOver, Rect, Story }
import ./audit { audit_holes }
import ./edition_model { Model, Part, rest_of }
import ./helpers { at }
import ./model { Spot, cells, covers, depth }

pub fn audit_edition(model: Model, edition: Edition) {
  expect edition.paragraphs.size == model.stories.size
  audit_pages(model, edition)
  for page in edition.pages {
    expect page.blocks.map(placed => placed.story).is_sorted()
    audit_holes(model.pages[page.position], page.blocks.map(placed => placed.block), page.holes)
  }

  parts = parts_of(model, edition)
  expect model.all_have_room(parts)
  expect model.keeps_rule_2(parts)

  var held_over = List<HeldOver>()
  for story in 0..model.stories.size {
    own = parts.filter(part => part.story == story)
    if own.is_empty() {
      expect edition.paragraphs[story] == List.filled(model.length(story), EditionFate.held_over)
      expect model.runs(parts.filter(part => part.story < story), story).is_empty()
      held_over.push(HeldOver {
        story,
        reason: if model.runs([], story).is_empty() { :too_large } else { :no_room },
      })
    } else {
      audit_run(model, edition, own)
      audit_cut_is_needed(model, parts.filter(part => part.story != story), own)
    }
  }

  expect edition.held_over == held_over
}

// Rules 12 and 13. A blank spare page stays only to keep a later tied story on its page number.
fn audit_pages(model: Model, edition: Edition) {
  positions = edition.pages.map(laid => laid.position)
  expect positions.is_sorted() and Set.of(positions).size == positions.size
  for position, page in model.pages { expect page.is_spare or positions.has(position) }
  for number, laid in edition.pages {
    if not model.pages[laid.position].is_spare or not laid.blocks.is_empty() { continue }
    expect edition.pages[number..].any(later => {
      later.blocks.any(placed => {
        placed.first_paragraph == 0 and model.stories[placed.story].start_page is not none
      })
    })
  }
}

// The model counts pages as they were offered.
pub fn parts_of(model: Model, edition: Edition) -> List<Part> {
  var parts = List<Part>()
  for page, laid in edition.pages {
    for placed in laid.blocks {
      parts.push(Part {
        story: placed.story,
        page: laid.position,
        span: placed.span,
        spot: Spot { block: placed.block, headline_rows: placed.headline.rows },
        picture: placed.picture.map(used => model.stories[placed.story].pictures[used.option]),
        first: placed.first_paragraph,
        end: placed.first_paragraph
          + edition.paragraphs[placed.story].count(fate => fate == :placed(page)),
      })
    }
  }

  parts
}

// Rules 3, 4, 10 and 11, for one story's blocks.
fn audit_run(model: Model, edition: Edition, own: [Part]) {
  start = own[0]
  story = model.stories[start.story]
  numbers = own.map(part => {
    edition.pages.find_where(laid => laid.position == part.page) else panic("it's printed")
  })

  if story.start_page is some(tie) { expect start.page == tie and numbers[0] == tie }
  expect own.size == 1 + Int(model.jumps(start))
  if own.size == 2 { expect own[1].page > start.page }

  var fates = List<EditionFate>()
  for index, part in own {
    placed = edition.pages[numbers[index]].blocks.first_where(each => each.story == part.story)
      else panic("it has a block")
    expect part.first == fates.size
    expect placed.continued_on?.page == numbers.get(index + 1)
    expect placed.continued_from?.page == numbers.get(index - 1)
    audit_inside(story, placed, part)
    fates.grow_to(part.end, :placed(numbers[index]))
  }

  expect model.length(start.story) - fates.size <= story.optional_paragraphs
  fates.grow_to(model.length(start.story), :trimmed)
  expect edition.paragraphs[start.story] == fates
}

// The parts have the sizes that were asked for, are in reading order, stay in the block and don't
// share a cell.
fn audit_inside(story: Story, placed: EditionBlock, part: Part) {
  span = story.spans[placed.span]
  as_set = if part.first == 0 { copy story } else { rest_of(story, part.first) }
  expect part.first == 0 or placed.picture is none
  expect depth(as_set, as_set.spans[placed.span], part.picture, part.end - part.first)
    == placed.block.rows
  expect placed.block.columns == span.columns
  expect placed.headline == Rect { ..placed.block, rows: as_set.spans[placed.span].headline_rows }

  var texts = List<Rect>(), lines = 0
  if placed.continued_from is some(line) { texts.push(line.rect) }
  for text in placed.text_columns {
    expect text.first_line == lines
    lines += text.rect.rows
    texts.push(text.rect)
  }

  if placed.continued_on is some(line) { texts.push(line.rect) }
  expect lines == span.paragraph_lines[part.first..part.end].sum()
  expect texts.all(rect => rect.columns == span.text_width and rect.rows > 0)
  expect texts.sum(rect => rect.rows) == lines + texts.size - placed.text_columns.size
  expect texts.map(rect => (rect.column, rect.row)).is_sorted()

  var inked = (texts + [placed.headline]).flat_map(rect => cells(rect))
  if placed.picture is some(used) and part.picture is some(size) {
    expect used.rect == at(used.rect.column, used.rect.row, size.columns, size.rows)
    inked += cells(used.rect)
  }

  expect Set.of(inked).size == inked.size
  expect inked.all(((column, row)) => covers(placed.block, column, row))
}

// Rule 8, for one story's blocks.
fn audit_cut_is_needed(model: Model, others: [Part], own: [Part]) {
  story = own[0].story
  if own[own.size - 1].end == model.length(story) { return }
  for run in model.runs(others, story) {
    if runs_more(run, own) { expect not model.keeps_rule_2(others + run) }
  }

  for run in model.runs([], story) {
    if not runs_more(run, own) or not stands_in_place(run, own) { continue }
    var moved = copy others
    for index, part in run {
      was = own[index].spot.block
      for edit other in moved {
        if other.page == part.page and other.spot.block.row >= was.row + was.rows {
          other.spot.block.row += max(part.spot.block.rows - was.rows, 0)
        }
      }
    }

    expect not (model.all_have_room(moved + run) and model.keeps_rule_2(moved + run))
  }
}

fn runs_more(run: [Part], own: [Part]) -> Bool {
  run[0].picture == own[0].picture and run[run.size - 1].end > own[own.size - 1].end
}

fn stands_in_place(run: [Part], own: [Part]) -> Bool {
  run.map(place_of) == own.first_items(run.size).map(place_of)
}

fn place_of(part: Part) -> (Int, Int, Int, Int) {
  (part.page, part.span, part.spot.block.column, part.spot.block.row)
}
