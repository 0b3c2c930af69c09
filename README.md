# pagefit
A Stet package that fits ranked stories to a page of a newsletter or digest. It gives each story a rectangular block on a column grid, around fixed notices, trading width against depth and trimming or continuing stories where you allow that. You measure the text and draw the page, and it decides what goes where. `fit` lays out one page, and [`fit_edition`](#a-whole-edition) lays out several, with jumps that land.

Add it to your project with `stet add PATH/TO/THIS/FOLDER local/pagefit`.

```stet
import local/pagefit { Page, Rect, Span, Story }

fn main() {
  masthead = Rect { column: 0, row: 0, columns: 3, rows: 4 }
  page = Page { columns: 3, rows: 24, notices: [masthead] }
  lead = Story {
    spans: [
      Span { columns: 2, headline_rows: 4, paragraph_lines: [14, 12, 6, 5] },
      Span { columns: 3, headline_rows: 3, paragraph_lines: [14, 12, 6, 5] },
    ],
    optional_paragraphs: 2,
  }

  brief = Story { spans: [Span { columns: 1, headline_rows: 2, paragraph_lines: [8, 5] }] }

  // The most important story comes first.
  layout = pagefit.fit(page, [lead, brief, brief])
  for placed in layout.placements {
    Console.print("story {placed.story}: {placed.block}, {layout.paragraphs[placed.story]}")
  }

  for held in layout.held_over { Console.print("story {held.story} is held over: {held.reason}") }
}
```
```text
story 0: Rect { column: 0, row: 4, columns: 2, rows: 20 }, [placed, placed, placed, trimmed]
story 1: Rect { column: 2, row: 8, columns: 1, rows: 15 }, [placed, placed]
story 2 is held over: no_room
```

demo/main.stet draws a whole front page in text. To see it, run `stet build demo/main.stet -o tmp/demo && tmp/demo`.

## What you give it
Widths are in the grid's columns and depths in rows, where a row is one line of body text. Positions count from 0. A measurement may be up to 1,000,000,000, and no span may have more than 1,000 text columns, even one that's wider than the page. `fit` fails with an `InputError` if the input is past those limits or makes no sense, but a story that merely doesn't fit is held over.

| Field of `Story` | Meaning |
|-|-|
| `spans` | The widths that it may run at, each with its headline's depth and the lines in each paragraph. Text runs in columns one grid column wide, or `text_width` wide. Put any space between stories in `headline_rows`. |
| `optional_paragraphs` | How many closing paragraphs may be trimmed. The default is none. |
| `pictures` | Sizes to choose from. At most one is used, below the headline at the right. |
| `needs_picture` | Never run it without a picture. |
| `continue_after` | It may be continued on another page, after at least this many paragraphs. |
| `start_page` | In an edition, the page that it has to start on. It starts there or is held over. `fit` ignores it. |

A third argument, such as `Options { budget: 50_000, allow_side_by_side_headlines: true }`, sets the search's budget, or lets the headlines of neighboring blocks touch.

## What you get
| Field of `Layout` | Meaning |
|-|-|
| `placements` | Each placed story's block, the span that was chosen, and rectangles for its headline, picture, text columns and "continued on" line. Each text column says which line it starts at. |
| `held_over` | The other stories, each with a reason: `too_large` if it fits nowhere among the notices, or else `no_room`. |
| `holes` | The space that's left, as rectangles. |
| `paragraphs` | For each paragraph of each story, `placed`, `trimmed`, `continued` or `held_over`. |
| `steps` | How much of the budget was spent. |

## How it chooses
It first takes the stories in order of rank, and runs each one that it finds room for among the more important ones, cutting those as far as you allowed. A quarter of the budget is split evenly among the stories for that, so those that don't fit can't use it all up. So offer it about as many as you want on the page, and set `needs_picture` where a picture matters more than another story.

Cuts go from the lowest rank up. Of two layouts that run the same stories, with the same pictures, and continue the same ones, the better is the one that runs more paragraphs of the most important story where they differ. That's so however many paragraphs the lesser stories lose, and however high anything sits. A story is still trimmed sooner than it loses its picture, and sooner than a less important one is continued. This is what the search aims for within its budget, so it isn't promised. Otherwise it weighs pictures against cuts, by rank, so a story may be trimmed to keep a lesser one's picture.

With the cuts settled, it looks for the arrangement that puts important stories high and leaves its holes at the bottom. Those are preferences that it weighs against each other, so minor stories may not run down the page in order of rank.

The lead is the most important story that fits anywhere among the notices. It starts at the highest row where they leave room for it, even if it has to be narrow, cut or without its picture there. No story starts above it, so a gap beside the masthead that the lead can't use is a hole. If such a gap is meant to stay blank whatever the lead, cover it with a notice too.

The same input always gives the same layout, but it may not be the best possible. The budget counts the blocks laid in trial layouts, and nearly all of it is spent whenever two or more stories are placed. The default of 1,000,000 takes about half a second for a page of 12 stories, and 3 seconds for one of 100 (bench/main.stet). The passes that fit one story at a time among the others run outside the budget, so even 0 gives a page that keeps every rule. They take longer the more stories you offer, so offering 10,000 for a page that holds 160 adds about 10 seconds.

## A whole edition
`fit_edition` takes pages in order, each with its own grid and notices, one ranked list of stories, and the same options. The budget is for the whole edition, and pages count from 0.

```stet
import local/pagefit { Page, Span, Story }

fn main() {
  pages = [Page { columns: 1, rows: 10 }, Page { columns: 1, rows: 10 }]
  span = Span { columns: 1, headline_rows: 1, paragraph_lines: [4, 4, 4] }
  edition = pagefit.fit_edition(pages, [Story { spans: [span], continue_after: 1 }])
  for number, page in edition.pages {
    for placed in page.blocks {
      Console.print("page {number}: story {placed.story}, from paragraph {placed.first_paragraph}")
      if placed.continued_on is some(line) { Console.print("  continued on page {line.page}") }
      if placed.continued_from is some(line) { Console.print("  continued from page {line.page}") }
    }
  }
}
```
```text
page 0: story 0, from paragraph 0
  continued on page 1
page 1: story 0, from paragraph 2
  continued from page 0
```

A story is continued at most once, and only if the rest runs on a later page. The continuation has its own block, at any of the story's spans, with no picture, and it may lose optional paragraphs. It has a jump headline, and then a "continued from" line before its text. The jump headline is as deep as the span's headline unless the span sets `jump_headline_rows`, which `fit` ignores.

| Field of `Edition` | Meaning |
|-|-|
| `pages` | The pages to print. Each has its `position` in the list that you offered, its `blocks`, in order of rank, and its `holes`. A block is like a `Placement`, but its text columns count their lines from its `first_paragraph`. Its `continued_on` or `continued_from` has that line's rectangle and the other block's page. |
| `held_over` | The other stories, each with a reason: `too_large` if it couldn't run with the edition to itself, or else `no_room`. |
| `paragraphs` | For each paragraph of each story, `placed(page)`, `trimmed` or `held_over`. |
| `steps` | How much of the budget was spent. |

It fails with an `EditionError`, which names the page or story, for what `fit` refuses, and for no pages, a spare front page, a tie to a missing page or a jump headline's depth that's out of range.

Which stories run is settled first, by rank, so here too any story may be cut to let a lesser one run. The search looks for room for each story with no new jump before it tries with one, so allowing jumps should run a better set at least as often as a worse one. That's an aim over many editions, and one edition can still come out worse.

Then each story in turn, from the most important down, gets as much as it can of these, in this order: a picture, its paragraphs, an early page, paragraphs before the jump, and a near landing. A lesser story may be moved or cut for any of them. So a story is continued sooner than it's trimmed or starts later, and an edition with room to spare has many jumps and blank pages at the back. Last, each page is arranged as a single page is. These are aims, and aren't promised. In a crowded edition the search can leave a story cut while a lesser one is whole, and more budget helps.

These times are from bench/main.stet:

| Edition | Default budget | Budget of 0 |
|-|-|-|
| 16 pages, 120 stories | 0.7 s | 0.01 s |
| 16 pages, 10,000 stories | 3 s | 0.5 s |
| 128 pages, 1,000 stories | 4 s | 0.2 s |
| 128 pages, 1,000 stories of 30 paragraphs, six spans and two pictures, which may be continued | 7 s | 0.6 s |
| 4 pages, 1,500 small ads | 9 s | 0.4 s |

### Spare pages
If you don't know how many pages you need, offer a few too many and mark them, as in `Page { columns: 3, rows: 24, is_spare: true }`. A spare page with no story or continuation on it is left out, with its notices and holes. The mark doesn't change how stories are fitted, so no story is cut or moved to empty a page. `fit` ignores it.

The pages that remain close up, and jump lines and fates give their printed numbers, which are their indexes in `edition.pages`. To draw one's grid and notices, look it up as `pages[page.position]`. Errors count pages as you offered them.

A tied story keeps its page number, so no page before the one that it starts on is left out, even a blank spare one. If the story is held over, it keeps no page.

## What's proved and what's tested
The proved rules hold at any budget. Their claims are on `fit` and `fit_edition` in pagefit.stet, in words that call none of the code that they judge. Three limits apply to both calls:
- The proofs cover calls that return. That a call finishes and doesn't panic is only tested.
- Where a rule says that a story has no room, it takes the other blocks as they stand. Moving or cutting those might make room. The search tries that within its budget, and can miss it.
- The budget doesn't limit the time. A step takes longer with more stories or notices, and fitting one story at a time among the others isn't counted.

### One page
These are proved of every layout that `fit` returns:
- No block overlaps another or a notice, or runs off the page.
- If any story fits among the notices, the most important such story runs. It starts at the highest row where they leave room for it, in any span, picture and cut that you allowed, and no story starts above it.
- No two headlines touch side by side, unless you allowed that.
- Each story is listed once, as placed or held over, and each of its paragraphs has one fate.
- Only optional paragraphs are marked as trimmed, from the end, and a story is continued only as you allowed.
- A block's text columns hold exactly the lines of its placed paragraphs, in order from the left. It has a "continued on" line just if the story is continued, and a picture if it needs one. Those parts and the headline have the sizes that you gave, and are inside the block without overlapping. With one row less, they wouldn't fit.
- No block has more than 1,000 text columns.
- A story is held over only if the more important ones leave it no room that keeps the first three rules, at any span, picture or cut that you allowed. Its reason is right.
- A story is trimmed or continued only if its own block and the holes have no room for more of it that keeps the first three rules. That covers every span, with the picture that it has.
- Nor could such a story run more where it stands, by any number of paragraphs, if everything below it moved down as far as it grew.
- Each cell that no notice or block covers is in exactly one hole, and no other cell is in any.
- `steps` is no more than the budget, and counts every block that the search lays while rearranging a page.
- Only a negative budget, or a page or story that's past the limits or makes no sense, is refused, and those always are. src/valid.stet defines them.

These are only tested:
- `fit` finishes and doesn't panic, on generated pages with measurements from 0 to 1,000,000,000, and up to 1,000 text columns in a span.
- An error names the right story or notice, and what's wrong with it.
- No block could move up, short of passing the lead's row, and no cut story could run more where it stands by moving each block below it only as far as it has to go, which is never more than the story grows. That's tested on generated pages, against a model that looks at each cell.
- Holes and held-over stories are listed in order.
- Text columns end level, a picture is at the top right of the text, and the "continued on" line follows the last line.
- On 300 small pages, it runs the same stories as trying every layout does. On 300 more, it makes the same cuts. On a crowded page, or a grid of many thousands of columns, it can miss an arrangement that has room for another story or paragraph.
- Its preferences, on fixed pages in tests/preferences.tests and tests/cuts.tests: it keeps pictures, trims sooner than it continues, cuts from the lowest rank up, puts important stories high and leaves holes low.

### An edition
These are proved of every edition that `fit_edition` returns:
- Every jump lands. A continued story has exactly one continuation, on a later page, starting at its next paragraph, and each names the other's page.
- Each paragraph is printed once, in order, on the page that its fate names, or is optional and trimmed from the end, or is held over with its whole story. A story is continued only as you allowed.
- A tied story never starts on another page, whether you count them as printed or as offered.
- A page that isn't spare, or that has any part of a story on it, is never left out. The pages that remain are in the order that you gave, each once. A blank spare page stays only if a tied story starts on a later page.
- No block overlaps another or a notice, or runs off its page. No two headlines or jump headlines touch side by side, unless you allowed that. The holes are exactly what's left.
- A block holds exactly the lines of its paragraphs. Its parts have the sizes that you gave, and are inside it without overlapping, with no row to spare. A continuation has no picture, and its "continued from" line is at the top left, below its jump headline.
- No block has more than 1,000 text columns.
- The front page is led by the most important story that can start there, even cut. On each page, the most important story starts as high as the notices let it, and nothing starts above it. A start that needs a jump counts only if the more important stories leave room for the rest. A continuation is as high as it can be, given the paragraph that it starts at.
- A story is held over only if the more important ones leave it no room that keeps those rules, on any page that it may start on, with or without a jump. Its reason is right. Here and in the rule above, spare pages that were left out count as room.
- `steps` is no more than the budget, and counts every block that the search lays while rearranging a page.
- Just the input that's past the limits or makes no sense is refused.

These are only tested:
- `fit_edition` finishes and doesn't panic, with measurements from 0 to 1,000,000,000. An error names the right page or story, and holes and held-over stories are listed in order.
- A story is trimmed only if it has no room for more, with the picture that it has, in the holes of any pages or by moving the blocks below it down. Unlike on one page, none of this is proved. It's tested on generated editions, against a model that looks at each cell. Room doesn't count if using it would break a rule above, so a story that leads a page can stay trimmed while a later page is blank or left out.
- Marking pages as spare doesn't change how stories are fitted. That's tested on generated editions, against the same ones unmarked.
- On 200 small editions, it runs the same stories as trying every edition does, and does as well by each of them in turn. On about one small edition in 5,000 it does worse, even at the default budget.
- On 30 overfull editions, at each of three budgets, allowing jumps runs a better set of stories at least as often as a worse one.
- The benchmark's long stories and small ads each take at most 36 seconds, or on a slow machine three times as long as its other edition of 128 pages (test/large_editions.sh). So do drawn editions of both kinds, in slow/drawn_editions.stet, which is run by hand.
- Its other preferences, on fixed editions in tests/edition_examples.tests and tests/edition_preferences.tests.
