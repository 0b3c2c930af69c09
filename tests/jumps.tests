// When a story jumps, and where it lands (rule 10).
import pagefit {
  EditionBlock, JumpLine, Options, Page, Picture, Span, Story, TextColumn, fit_edition,
}
import random { Rng }
import ./helpers { at, budgets, held, rows_by_page, strips }
import ./stories { continuable, jumper, plain, story_of, up_to, with_jump_headline }

test "a jump lands on the next page, and each end names the other" {
  edition = fit_edition(strips([10, 10]), [jumper(), plain([3])], each(budgets))
  expect rows_by_page(edition) == ["0: 0-9", "0: 0-5, 1: 6-9"]
  expect edition.pages[0].blocks[0].continued_on == JumpLine { rect: at(0, 9, 1, 1), page: 1 }
  expect edition.pages[1].blocks[0] == EditionBlock {
    story: 0,
    span: 0,
    block: at(0, 0, 1, 6),
    headline: at(0, 0, 1, 1),
    picture: none,
    text_columns: [TextColumn { rect: at(0, 2, 1, 4), first_line: 0 }],
    first_paragraph: 2,
    continued_from: JumpLine { rect: at(0, 1, 1, 1), page: 0 },
  }

  expect edition.paragraphs == [[:placed(0), :placed(0), :placed(1)], [:placed(1)]]
  expect edition.pages.all(page => page.holes == [])
}

test "a story whose jump can't land is too large" {
  edition = fit_edition(strips([10, 5]), [jumper(), plain([3])], each(budgets))
  expect rows_by_page(edition) == ["1: 0-3", ""] and held(edition) == ["0 too_large"]
  expect edition.pages[1].holes == [at(0, 0, 1, 5)]
}

test "a shallower jump headline lets it land" {
  edition =
    fit_edition(strips([10, 5]), [with_jump_headline(jumper(), 0), plain([3])], each(budgets))
  expect rows_by_page(edition) == ["0: 0-9", "0: 0-4"] and held(edition) == ["1 no_room"]
}

test "a jump line may have a wide text column to itself, at either end of the jump" {
  span = Span { columns: 6, headline_rows: 1, paragraph_lines: [2, 2], text_width: 2 }
  pages = List.filled(2, Page { columns: 6, rows: 2 })
  edition = fit_edition(pages, [Story { spans: [span], continue_after: 1 }])
  (start, rest) = (edition.pages[0].blocks[0], edition.pages[1].blocks[0])
  expect start.text_columns.map(text => text.rect) == [at(0, 1, 2, 1), at(2, 1, 2, 1)]
  expect start.continued_on?.rect == at(4, 1, 2, 1) and rest.continued_from?.rect == at(0, 1, 2, 1)
  expect rest.text_columns == [
    TextColumn { rect: at(2, 1, 2, 1), first_line: 0 },
    TextColumn { rect: at(4, 1, 2, 1), first_line: 1 },
  ]
}

test "a continuation passes a full page, takes another span, and keeps headlines from its own" {
  pages = [
    Page { columns: 1, rows: 8 },
    Page { columns: 1, rows: 8, notices: [at(0, 0, 1, 8)] },
    Page { columns: 3, rows: 8, notices: [at(0, 0, 3, 2)] },
  ]

  lead = Story {
    ..story_of([1, 2], [3, 6, 3, 5]),
    optional_paragraphs: 1,
    pictures: [Picture { columns: 1, rows: 3 }],
    needs_picture: true,
    continue_after: 1,
  }

  options = each(budgets)
  edition = fit_edition(pages, [lead, plain([4])], options)
  expect rows_by_page(edition) == ["0: 0-7", "", "0: 2-7, 1: 3-7"]
  expect edition.pages[0].blocks[0].picture is not none
  expect edition.paragraphs[0] == [:placed(0), :placed(2), :placed(2), :trimmed]
  rest = edition.pages[2].blocks[0]
  expect rest.block == at(0, 2, 2, 6) and rest.continued_from?.rect == at(0, 3, 1, 1)
  expect rest.text_columns == [
    TextColumn { rect: at(0, 4, 1, 4), first_line: 0 },
    TextColumn { rect: at(1, 3, 1, 5), first_line: 4 },
  ]
  expect held(fit_edition(pages, [lead, plain([5])], options)) == ["1 no_room"]
}

test "a story jumps so as to start on an earlier page" {
  stories = [plain([4]), Story { ..plain([3, 3, 2]), optional_paragraphs: 1, continue_after: 1 }]
  edition = fit_edition(strips([10, 10]), stories, each(budgets))
  expect rows_by_page(edition) == ["0: 0-4, 1: 5-9", "1: 0-6"]
  expect edition.paragraphs[1] == [:placed(0), :placed(1), :placed(1)]
}

test "a story that fits whole jumps to let another run, if there's a budget to find that" {
  pages = strips([11, 11])
  stories = [continuable(plain([3, 3])), plain([5]), plain([5])]
  expect rows_by_page(fit_edition(pages, stories)) == ["0: 0-4, 1: 5-10", "0: 0-4, 2: 5-10"]

  unsearched = fit_edition(pages, stories, Options { budget: 0 })
  expect rows_by_page(unsearched) == ["0: 0-6", "1: 0-5"] and held(unsearched) == ["2 no_room"]
  expect fit_edition(pages, stories[..2]).pages == unsearched.pages
}

// Letting stories be continued shouldn't get fewer of them run.
test "eight pages run 155 stories, whether or not they may be continued" {
  set_time_limit(120s)
  story = Story {
    ..story_of(up_to(6), [6, 6, 6, 6], headline_rows: 3),
    continue_after: each(none, some(2)),
  }

  pages = List.filled(8, Page { columns: 6, rows: 100 })
  expect 179 - fit_edition(pages, List.filled(179, story)).held_over.size >= 155
}

test "two pages run 44 stories, whether or not they may be continued" {
  set_time_limit(120s)
  story = Story {
    ..story_of(up_to(3), [4, 4, 4, 4], headline_rows: 3),
    continue_after: each(none, some(2)),
  }

  pages = List.filled(2, Page { columns: 5, rows: 90 })
  expect 48 - fit_edition(pages, List.filled(48, story)).held_over.size >= 44
}

// Two to six pages with a masthead and adverts, and stories with half as much again as they hold.
fn overfull(edit rng: Rng) -> (List<Page>, List<Story>) {
  (columns, rows) = (3 + rng.below(3), 50 + rng.below(40))
  pages = List.filled_by(2 + rng.below(5), number => Page {
    columns,
    rows,
    notices: [if number == 0 { at(0, 0, columns, 8) } else { at(columns - 2, rows - 20, 2, 20) }],
  })

  stories = List.filled_by(pages.size * columns * rows / 20, _ => Story {
    ..story_of(up_to(3), List.filled_by(3 + rng.below(5), _ => 3 + rng.below(6)), headline_rows: 3),
    optional_paragraphs: rng.below(2),
    pictures: if rng.chance(0.2) { [Picture { columns: 1, rows: 8 }] } else { [] },
  })

  (pages, stories)
}

// Whether each story runs, so that the better of two sets is the greater.
fn running(pages: [Page], stories: [Story], budget: Int) -> List<Bool> {
  fit_edition(pages, stories, Options { budget }).paragraphs.map(fates => fates[0] != :held_over)
}

// This is only an aim, so the seeds are fixed.
test "over many overfull editions, jumps run a better set at least as often as a worse one" {
  set_time_limit(120s)
  budget = each(0, 5_000, 100_000)
  var better = 0, worse = 0
  for seed in 0..30 {
    var rng = random.new(seed)
    (pages, stories) = overfull(edit rng)
    unbroken = running(pages, stories, budget)
    continued = running(pages, stories.map(story => Story { ..story, continue_after: 2 }), budget)
    expect unbroken.has(false)
    better += Int(continued > unbroken)
    worse += Int(continued < unbroken)
  }

  expect better >= worse
}
