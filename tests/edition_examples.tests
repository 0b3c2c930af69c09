// The owner's cases for an edition.
import pagefit {
  EditionBlock, EditionError, JumpLine, Options, Page, Picture, PlacedPicture, Span, Story,
  TextColumn, fit, fit_edition,
}
import ./helpers { at, blocks_by_page, budgets, held, rows_by_page, strips }
import ./stories { continuable, jumper, plain, story_of, tied, with_jump_headline }

test "a jump lands on the next page, and each end names the other" {
  edition = fit_edition(strips([10, 10]), [jumper(), plain([3])], each(budgets))
  expect rows_by_page(edition) == ["0: 0-9", "0: 0-5, 1: 6-9"]
  expect edition.pages[0].blocks[0].continued_on == JumpLine { rect: at(0, 9, 1, 1), page: 1 }
  expect edition.pages[1].blocks[0] == EditionBlock {
    story: 0,
    span: 0,
    block: at(0, 0, 1, 6),
    headline: at(0, 0, 1, 1),
    picture: none,
    text_columns: [TextColumn { rect: at(0, 2, 1, 4), first_line: 0 }],
    first_paragraph: 2,
    continued_from: JumpLine { rect: at(0, 1, 1, 1), page: 0 },
  }

  expect edition.paragraphs == [[:placed(0), :placed(0), :placed(1)], [:placed(1)]]
  expect edition.pages.all(page => page.holes == [])
}

test "a story whose jump can't land is too large" {
  edition = fit_edition(strips([10, 5]), [jumper(), plain([3])], each(budgets))
  expect rows_by_page(edition) == ["1: 0-3", ""] and held(edition) == ["0 too_large"]
  expect edition.pages[1].holes == [at(0, 0, 1, 5)]
}

test "a shallower jump headline lets it land" {
  edition =
    fit_edition(strips([10, 5]), [with_jump_headline(jumper(), 0), plain([3])], each(budgets))
  expect rows_by_page(edition) == ["0: 0-9", "0: 0-4"] and held(edition) == ["1 no_room"]
}

test "a story isn't cut to bring lesser ones forward, but is to let them run" {
  lead = Story {
    ..plain([3, 4]),
    optional_paragraphs: 1,
    pictures: [Picture { columns: 1, rows: 4 }],
  }

  stories = [lead, plain([3]), plain([3])]
  roomy = fit_edition(strips([12, 12]), stories)
  expect rows_by_page(roomy) == ["0: 0-11", "1: 0-3, 2: 4-7"]
  expect roomy.paragraphs[0] == [:placed(0), :placed(0)]
    and roomy.pages[0].blocks[0].picture is not none

  full = fit_edition(strips([12]), stories)
  expect full.held_over == [] and full.paragraphs[0] == [:placed(0), :trimmed]
  expect full.pages[0].blocks[0].picture is none
}

test "a story runs whole on a later page sooner than it's trimmed" {
  stories = [plain([5]), plain([3, 3], 1)]
  expect rows_by_page(fit_edition(strips([10, 10]), stories, each(budgets))) == ["0: 0-5", "1: 0-6"]
}

test "a story jumps so as to start on an earlier page" {
  stories = [plain([4]), Story { ..plain([3, 3, 2]), optional_paragraphs: 1, continue_after: 1 }]
  edition = fit_edition(strips([10, 10]), stories, each(budgets))
  expect rows_by_page(edition) == ["0: 0-4, 1: 5-9", "1: 0-6"]
  expect edition.paragraphs[1] == [:placed(0), :placed(1), :placed(1)]
}

test "cuts go from the lowest rank up, across the pages" {
  story = plain([4, 5], 1)
  expect rows_by_page(fit_edition(strips([15, 15]), List.filled(4, story)))
    == ["0: 0-9, 2: 10-14", "1: 0-9, 3: 10-14"]

  crowded = fit_edition(strips([15, 15]), List.filled(7, story))
  expect rows_by_page(crowded) == ["0: 0-4, 1: 5-9, 2: 10-14", "3: 0-4, 4: 5-9, 5: 10-14"]
  expect held(crowded) == ["6 no_room"]
}

test "a continuation passes a full page, takes another span, and keeps headlines from its own" {
  pages = [
    Page { columns: 1, rows: 8 },
    Page { columns: 1, rows: 8, notices: [at(0, 0, 1, 8)] },
    Page { columns: 3, rows: 8, notices: [at(0, 0, 3, 2)] },
  ]

  lead = Story {
    ..story_of([1, 2], [3, 6, 3, 5]),
    optional_paragraphs: 1,
    pictures: [Picture { columns: 1, rows: 3 }],
    needs_picture: true,
    continue_after: 1,
  }

  options = each(budgets)
  edition = fit_edition(pages, [lead, plain([4])], options)
  expect rows_by_page(edition) == ["0: 0-7", "", "0: 2-7, 1: 3-7"]
  expect edition.pages[0].blocks[0].picture is not none
  expect edition.paragraphs[0] == [:placed(0), :placed(2), :placed(2), :trimmed]
  rest = edition.pages[2].blocks[0]
  expect rest.block == at(0, 2, 2, 6) and rest.continued_from?.rect == at(0, 3, 1, 1)
  expect rest.text_columns == [
    TextColumn { rect: at(0, 4, 1, 4), first_line: 0 },
    TextColumn { rect: at(1, 3, 1, 5), first_line: 4 },
  ]
  expect held(fit_edition(pages, [lead, plain([5])], options)) == ["1 no_room"]
}

test "the lead jumps to start above a notice, if the rest can land" {
  front = Page { columns: 1, rows: 20, notices: [at(0, 4, 1, 2)] }
  stories = [continuable(plain([2, 8]))]
  options = each(budgets)
  expect rows_by_page(fit_edition([front] + strips([10]), stories, options)) == ["0: 0-3", "0: 0-9"]
  expect rows_by_page(fit_edition([front] + strips([9]), stories, options)) == ["0: 6-16", ""]
}

fn with_ties(take third: Story) -> List<Story> {
  [tied(plain([5]), 2), plain([3]), third, tied(jumper(), 2)]
}

test "a tied story starts on its page or is held over" {
  edition = fit_edition(strips([10, 10, 10]), with_ties(tied(plain([5]), 2)), each(budgets))
  expect rows_by_page(edition) == ["1: 0-3", "", "0: 0-5"]
  expect held(edition) == ["2 no_room", "3 too_large"]
}

test "an edition that makes no sense is refused, and the error says where" {
  pages = strips([10, 10, 10])
  expect fit_edition(pages, with_ties(tied(plain([5]), each(3, -1)))) fails :bad_start_page(2)
  expect fit_edition(
    pages,
    with_ties(with_jump_headline(plain([5]), each(-1, 1_000_000_001))),
  ) fails :bad_jump_headline(2)
  expect fit_edition(pages, with_ties(plain([0]))) fails :bad_story(2, :bad_paragraph)
  expect fit_edition(strips([10, 0, 10]), with_ties(plain([5]))) fails :bad_page(1, :bad_size)
  expect fit_edition([], []) fails :no_pages
  expect fit_edition(pages, [], Options { budget: -1 }) fails :negative_budget
}

test "each error has a message that names its page or story" {
  expect "{EditionError.bad_page(1, :bad_notice(2))}"
    == "page 1 isn't valid: notice 2 is empty or isn't wholly on the page"
  expect "{EditionError.bad_story(2, :no_spans)}"
    == "story 2 isn't valid: it needs at least one span"
  expect "{EditionError.bad_start_page(2)}".starts_with("story 2 isn't valid: it's tied")
  expect "{EditionError.bad_jump_headline(2)}".starts_with("story 2 isn't valid: a jump headline")
}

test "the one-page call ignores ties and jump headlines, even bad ones" {
  page = Page { columns: 1, rows: 10 }
  marked = tied(with_jump_headline(jumper(), each(-1, 0, 7)), each(-1, 0, 3))
  expect fit(page, [marked]) == fit(page, [jumper()])
}

test "a story that fits whole jumps to let another run, if there's a budget to find that" {
  pages = strips([11, 11])
  stories = [continuable(plain([3, 3])), plain([5]), plain([5])]
  expect rows_by_page(fit_edition(pages, stories)) == ["0: 0-4, 1: 5-10", "0: 0-4, 2: 5-10"]

  unsearched = fit_edition(pages, stories, Options { budget: 0 })
  expect rows_by_page(unsearched) == ["0: 0-6", "1: 0-5"] and held(unsearched) == ["2 no_room"]
  expect fit_edition(pages, stories[..2]).pages == unsearched.pages
}

test "a story jumps to keep a picture, and runs whole without one if it has nowhere to land" {
  page = Page { columns: 2, rows: 5 }
  story = Story {
    ..story_of([2], [4, 4]),
    pictures: [Picture { columns: 3, rows: 2 }, Picture { columns: 1, rows: 3 }],
    continue_after: 1,
  }

  edition = fit_edition([page, page], [story])
  start = edition.pages[0].blocks[0]
  expect start.picture == PlacedPicture { option: 1, rect: at(1, 1, 1, 3) }
  expect start.text_columns == [TextColumn { rect: at(0, 1, 1, 4), first_line: 0 }]
  expect start.continued_on == JumpLine { rect: at(1, 4, 1, 1), page: 1 }
  expect rows_by_page(edition) == ["0: 0-4", "0: 0-3"]

  alone = fit_edition([page], [story])
  expect alone.paragraphs == [[:placed(0), :placed(0)]] and alone.pages[0].blocks[0].picture is none
}

test "a jump line may have a wide text column to itself, at either end of the jump" {
  span = Span { columns: 6, headline_rows: 1, paragraph_lines: [2, 2], text_width: 2 }
  pages = List.filled(2, Page { columns: 6, rows: 2 })
  edition = fit_edition(pages, [Story { spans: [span], continue_after: 1 }])
  (start, rest) = (edition.pages[0].blocks[0], edition.pages[1].blocks[0])
  expect start.text_columns.map(text => text.rect) == [at(0, 1, 2, 1), at(2, 1, 2, 1)]
  expect start.continued_on?.rect == at(4, 1, 2, 1) and rest.continued_from?.rect == at(0, 1, 2, 1)
  expect rest.text_columns == [
    TextColumn { rect: at(2, 1, 2, 1), first_line: 0 },
    TextColumn { rect: at(4, 1, 2, 1), first_line: 1 },
  ]
}

test "no headline runs beside a jump headline, unless that's allowed or it has no rows" {
  pages = [Page { columns: 1, rows: 6 }, Page { columns: 2, rows: 6 }]
  (lead, brief) = (continuable(plain([4, 4])), tied(plain([5]), 1))
  apart = fit_edition(pages, [lead, brief])
  expect blocks_by_page(apart) == [[at(0, 0, 1, 6)], [at(0, 0, 1, 6)]]
  expect held(apart) == ["1 no_room"]

  allowed = fit_edition(pages, [lead, brief], Options { allow_side_by_side_headlines: true })
  expect blocks_by_page(allowed) == [[at(0, 0, 1, 6)], [at(0, 0, 1, 6), at(1, 0, 1, 6)]]
  expect blocks_by_page(fit_edition(pages, [with_jump_headline(lead, 0), brief]))
    == [[at(0, 0, 1, 6)], [at(0, 0, 1, 5), at(1, 0, 1, 6)]]
}

test "both calls leave the same holes around notices that overlap" {
  page = Page { columns: 3, rows: 6, notices: [at(0, 0, 2, 2), at(1, 1, 2, 2)] }
  stories = [story_of([3], [2])]
  holes = [at(2, 0, 1, 1), at(0, 2, 1, 1), at(0, 5, 3, 1)]
  layout = fit(page, stories)
  expect layout.placements[0].block == at(0, 3, 3, 2) and layout.holes == holes

  edition = fit_edition([page], stories)
  expect blocks_by_page(edition) == [[at(0, 3, 3, 2)]] and edition.pages[0].holes == holes
}

test "the error is for the budget, or else a page, or else the first story with a fault" {
  stories = [tied(plain([1]), 5), plain([0])]
  (page, empty) = (Page { columns: 1, rows: 10 }, Page { columns: 1, rows: 0 })
  expect fit_edition([page], stories) fails :bad_start_page(0)
  expect fit(page, stories) fails :bad_story(1, :bad_paragraph)
  expect fit_edition([empty], stories) fails :bad_page(0, :bad_size)
  expect fit(empty, stories) fails :bad_page(:bad_size)
  expect fit_edition([empty], stories, Options { budget: -1 }) fails :negative_budget
  expect fit(empty, stories, Options { budget: -1 }) fails :negative_budget
}
