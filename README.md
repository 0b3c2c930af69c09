# pagefit
A Stet package that fits ranked stories to a page of a newsletter or digest. It gives each story a rectangular block on a column grid, around fixed notices, trading width against depth and trimming or continuing stories where you allow that. You measure the text and draw the page, and it decides what goes where.

Add it to your project with `stet add PATH/TO/THIS/FOLDER local/pagefit`.

```stet
import local/pagefit { Page, Rect, Span, Story }

fn main() {
  masthead = Rect { column: 0, row: 0, columns: 3, rows: 4 }
  page = Page { columns: 3, rows: 24, notices: [masthead] }
  lead = Story {
    spans: [
      Span { columns: 2, headline_rows: 4, paragraph_lines: [14, 12, 6, 5] },
      Span { columns: 3, headline_rows: 3, paragraph_lines: [14, 12, 6, 5] },
    ],
    optional_paragraphs: 2,
  }

  brief = Story { spans: [Span { columns: 1, headline_rows: 2, paragraph_lines: [8, 5] }] }

  // The most important story comes first.
  layout = pagefit.fit(page, [lead, brief, brief])
  for placed in layout.placements {
    Console.print("story {placed.story}: {placed.block}, {layout.paragraphs[placed.story]}")
  }

  for held in layout.held_over { Console.print("story {held.story} is held over: {held.reason}") }
}
```
```text
story 0: Rect { column: 0, row: 4, columns: 2, rows: 20 }, [placed, placed, placed, trimmed]
story 1: Rect { column: 2, row: 8, columns: 1, rows: 15 }, [placed, placed]
story 2 is held over: no_room
```

demo/main.stet draws a whole front page in text. To see it, run `stet build demo/main.stet -o tmp/demo && tmp/demo`.

## What you give it
Widths are in the grid's columns and depths in rows, where a row is one line of body text. Positions count from 0. A measurement may be up to 1,000,000,000. `fit` fails with an `InputError` if the input makes no sense, but a story that merely doesn't fit is held over.

| Field of `Story` | Meaning |
|-|-|
| `spans` | The widths that it may run at, each with its headline's depth and the lines in each paragraph. Text runs in columns one grid column wide, or `text_width` wide. Put any space between stories in `headline_rows`. |
| `optional_paragraphs` | How many closing paragraphs may be trimmed. The default is none. |
| `pictures` | Sizes to choose from. At most one is used, below the headline at the right. |
| `needs_picture` | Never run it without a picture. |
| `continue_after` | It may be continued on another page, after at least this many paragraphs. |

A third argument, such as `Options { budget: 50_000, allow_side_by_side_headlines: true }`, sets the search's budget, or lets the headlines of neighboring blocks touch.

## What you get
| Field of `Layout` | Meaning |
|-|-|
| `placements` | Each placed story's block, the span that was chosen, and rectangles for its headline, picture, text columns and "continued on" line. Each text column says which line it starts at. |
| `held_over` | The other stories, each with a reason: `too_large` if it fits nowhere among the notices, or else `no_room`. |
| `holes` | The space that's left, as rectangles. |
| `paragraphs` | For each paragraph of each story, `placed`, `trimmed`, `continued` or `held_over`. |
| `steps` | How much of the budget was spent. |

## How it chooses
It first takes the stories in order of rank, and runs each one that it finds room for among the more important ones, cutting those as far as you allowed. A quarter of the budget is split evenly among the stories for that, so those that don't fit can't use it all up. So offer it about as many as you want on the page, and set `needs_picture` where a picture matters more than another story.

Cuts go from the lowest rank up. Of two layouts that run the same stories, with the same pictures, and continue the same ones, the better is the one that runs more paragraphs of the most important story where they differ. That's so however many paragraphs the lesser stories lose, and however high anything sits. A story is still trimmed sooner than it loses its picture, and sooner than a less important one is continued. This is what the search aims for within its budget, so it isn't promised. Otherwise it weighs pictures against cuts, by rank, so a story may be trimmed to keep a lesser one's picture.

With the cuts settled, it looks for the arrangement that puts important stories high and leaves its holes at the bottom. Those are preferences that it weighs against each other, so minor stories may not run down the page in order of rank.

The lead is the most important story that fits anywhere among the notices. It starts at the highest row where they leave room for it, even if it has to be narrow, cut or without its picture there. No story starts above it, so a gap beside the masthead that the lead can't use is a hole. If such a gap is meant to stay blank whatever the lead, cover it with a notice too.

The same input always gives the same layout, but it may not be the best possible. The budget counts the blocks laid in trial layouts, and nearly all of it is spent whenever two or more stories are placed. The default of 1,000,000 takes about half a second for a page of 12 stories, and 4 seconds for one of 100 (bench/main.stet). The passes that fit one story at a time among the others run outside the budget, so even 0 gives a page that keeps every rule. They take longer the more stories you offer, so offering 10,000 for a page that holds 160 adds over 10 seconds.

## What's proved and what's tested
The search only proposes blocks, and each has to pass a proved test to get on the page. These are proved of every layout that `fit` returns, whatever the budget. The claims are on `fit` in pagefit.stet, in words that call none of the code that they judge.
- No block overlaps another or a notice, or runs off the page.
- If any story fits among the notices, the most important such story runs. It starts at the highest row where they leave room for it, in any span, picture and cut that you allowed, and no story starts above it.
- No two headlines touch side by side, unless you allowed that.
- Each story is listed once, as placed or held over, and each of its paragraphs has one fate.
- Only optional paragraphs are marked as trimmed, from the end, and a story is continued only as you allowed.
- A block's text columns hold exactly the lines of its placed paragraphs, in order from the left. It has a "continued on" line just if the story is continued, and a picture if it needs one. Those parts and the headline have the sizes that you gave, and are inside the block without overlapping. With one row less, they wouldn't fit.
- A held-over story couldn't be added at any place, span, picture or cut that you allowed, even if every less important story were removed, without breaking one of the first three rules. Its reason is right. This takes the more important stories as they stand, and doesn't say that no other arrangement of them has room.
- No trimmed or continued story could run more paragraphs, with the picture that it has, at any span and place in the space that its own block and the holes make up, without breaking one of the first three rules. This takes the other blocks as they stand.
- Each cell that no notice or block covers is in exactly one hole, and no other cell is in any.
- `steps` is no more than the budget, and no less than the number of blocks laid in trial layouts. That doesn't limit the time, since a step takes longer on a page with more stories or notices, and the passes that fit one story at a time aren't counted.

It's also proved that `fit` refuses just the input that makes no sense, as src/valid.stet defines it.

The proofs cover calls that return. These are only tested:
- `fit` finishes and doesn't panic, on generated pages with measurements from 0 to 1,000,000,000, and up to three text columns in a span. A layout lists every text column that has a line in it, so a span of a billion full ones would take tens of gigabytes.
- An error names the right story or notice, and what's wrong with it.
- No block could move up, short of passing the lead's row, and no cut story could take another paragraph where it stands by moving everything below it down. That's tested on generated pages, against a model that looks at each cell. Holes and held-over stories are listed in order.
- Text columns end level, a picture is at the top right of the text, and the "continued on" line follows the last line.
- On 300 small pages, it runs the same stories as trying every layout does. On 300 more, it makes the same cuts. On a crowded page, or a grid of many thousands of columns, it can miss an arrangement that has room for another story or paragraph.
- Its preferences, on fixed pages in tests/preferences.tests and tests/cuts.tests: it keeps pictures, trims sooner than it continues, cuts from the lowest rank up, puts important stories high and leaves holes low.
