// Which stories keep their pictures. These are only the search's preferences, so the seeds are
// fixed.
import pagefit {
  JumpLine, Layout, Options, Page, Picture, PlacedPicture, Story, TextColumn, fit, fit_edition,
}
import random
import ./drawn { random_story }
import ./helpers { at, blocks, kept, quick_edition, quick_page, rows_by_page, strip, strips }
import ./stories { plain, story_of, with_picture }

fn pictured(layout: Layout) -> List<Int> {
  layout.placements.filter(placed => placed.picture is not none).map(placed => placed.story)
}

test "every story keeps its picture when there's room" {
  stories = List.filled(each(1, 2, 5), with_picture(plain([3]), 2))
  expect pictured(fit(strip(40), stories, Options { budget: each(0, 20_000) })).size == stories.size
}

test "on a page with room to spare, nothing is cut and no picture is dropped" {
  var rng = random.new(each(0..40))
  page = Page { columns: 4, rows: 150 }
  stories = List.filled_by(6, _ => random_story(edit rng, page))
  layout = fit(page, stories, quick_page)
  for placed in layout.placements {
    story = stories[placed.story]
    widest = story.spans.map(span => span.columns).filter(columns => columns <= 4).max() else 0
    expect (placed.picture is not none) == story.pictures.any(each => each.columns <= widest)
    expect layout.paragraphs[placed.story].all(fate => fate == :placed)
  }
}

test "an optional paragraph is trimmed sooner than a picture is dropped" {
  story = Story { ..with_picture(plain([4, 3]), 3), optional_paragraphs: 1 }
  layout = fit(strip(8), [story], quick_page)
  expect pictured(layout) == [0] and layout.paragraphs == [[:placed, :trimmed]]
}

test "any number of a story's paragraphs is trimmed sooner than its picture is dropped" {
  story = Story { ..plain(List.filled(9, 1), 8), pictures: [Picture { columns: 1, rows: 8 }] }
  ahead = each(0, 1, 12)
  stories = List.filled(ahead, plain([1])) + [story]
  layout =
    fit(Page { columns: 1, rows: 2 * ahead + 10 }, stories, Options { budget: each(0, 20_000) })
  expect kept(layout)[ahead] == 1 and layout.placements[ahead].picture is not none
}

test "with room for one picture, the more important story keeps its own" {
  story = with_picture(plain([3]), 4)
  expect pictured(fit(strip(14), [plain([1]), story, story], quick_page)) == [1]
}

test "a picture is dropped to make room for another story, unless it's needed" {
  story = with_picture(plain([3]), 4)
  brief = plain([3])
  expect blocks(fit(strip(8), [story, brief], quick_page)) == [at(0, 0, 1, 4), at(0, 4, 1, 4)]
  expect blocks(fit(strip(8), [Story { ..story, needs_picture: true }, brief], quick_page))
    == [at(0, 0, 1, 8)]
}

test "a lesser story loses its picture sooner than a better one is trimmed" {
  lead = plain([2, 3], 1)
  pictured = Story { ..plain([2]), pictures: [Picture { columns: 1, rows: 3 }] }
  expect rows_by_page(fit_edition(strips([9]), [lead, pictured], quick_edition))
    == ["0: 0-5, 1: 6-8"]
}

test "a story jumps to keep a picture, and runs whole without one if it has nowhere to land" {
  page = Page { columns: 2, rows: 5 }
  story = Story {
    ..story_of([2], [4, 4]),
    pictures: [Picture { columns: 3, rows: 2 }, Picture { columns: 1, rows: 3 }],
    continue_after: 1,
  }

  edition = fit_edition([page, page], [story])
  start = edition.pages[0].blocks[0]
  expect start.picture == PlacedPicture { option: 1, rect: at(1, 1, 1, 3) }
  expect start.text_columns == [TextColumn { rect: at(0, 1, 1, 4), first_line: 0 }]
  expect start.continued_on == JumpLine { rect: at(1, 4, 1, 1), page: 1 }
  expect rows_by_page(edition) == ["0: 0-4", "0: 0-3"]

  alone = fit_edition([page], [story])
  expect alone.paragraphs == [[:placed(0), :placed(0)]] and alone.pages[0].blocks[0].picture is none
}
