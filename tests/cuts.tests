// Which stories are cut, and how far.
import pagefit { Options, Page, Story, fit }
import ./helpers { at, story_of }

fn trimmable(lines: [Int], optional_paragraphs: Int = 1) -> Story {
  Story { ..story_of([1], lines), optional_paragraphs }
}

test "a story isn't trimmed to fit above a notice when a hole below could take it whole" {
  page = Page { columns: 1, rows: 100, notices: [at(0, 15, 1, 60)] }
  stories = [story_of([1], [7]), trimmable([5, 4])]
  layout = fit(page, stories, each(Options {}, Options { budget: 0 }))
  expect layout.paragraphs[1] == [:placed, :placed]
  expect layout.placements[1].block == at(0, 75, 1, 10)
  expect layout.holes == [at(0, 8, 1, 7), at(0, 85, 1, 15)]
}
