# pagefit
pagefit is a Stet package that lays out the stories of a newsletter or digest. You give it a page, which is a grid of columns and rows with fixed notices such as a masthead or adverts, and a list of stories with the most important first. It gives each story a rectangular block, and tells you what it had to trim or leave out. You measure the text and draw the page, and it decides what goes where.

It has two calls. `fit` lays out one page, and `fit_edition` lays out several. The same input always gives the same answer.

## Lay out a page
Make a project and add the package to it:

```sh
stet new newsletter tool empty
cd newsletter
stet add PATH/TO/THIS/FOLDER local/pagefit
```

Put this program in src/main.stet, and run it with `stet run src/main.stet`. It offers three stories for a page of 3 columns by 24 rows, where a row is one line of body text. Each `Span` is a width that a story may run at, with its measurements at that width.

```stet
import local/pagefit { Page, Rect, Span, Story }

fn main() {
  masthead = Rect { column: 0, row: 0, columns: 3, rows: 4 }
  page = Page { columns: 3, rows: 24, notices: [masthead] }
  feature = Story {
    spans: [
      Span { columns: 2, headline_rows: 4, paragraph_lines: [14, 12, 6, 5] },
      Span { columns: 3, headline_rows: 3, paragraph_lines: [14, 12, 6, 5] },
    ],
    optional_paragraphs: 2,
  }

  brief = Story { spans: [Span { columns: 1, headline_rows: 2, paragraph_lines: [8, 5] }] }

  // The most important story comes first.
  layout = pagefit.fit(page, [feature, brief, brief])
  for placed in layout.placements {
    Console.print("story {placed.story}: {placed.block}, {layout.paragraphs[placed.story]}")
  }

  for held in layout.held_over { Console.print("story {held.story} is held over: {held.reason}") }
}
```
```text
story 0: Rect { column: 0, row: 4, columns: 2, rows: 20 }, [placed, placed, placed, trimmed]
story 1: Rect { column: 2, row: 8, columns: 1, rows: 15 }, [placed, placed]
story 2 is held over: no_room
```

The first story lost its last paragraph, which was optional, so that the second could run. There was no room for the third, so it's *held over*. Stories, paragraphs, pages, columns and rows all count from 0.

To see a whole front page drawn in text, run `stet build demo/main.stet -o tmp/demo && tmp/demo` in this folder.

### What you give it
| Field of `Story` | Meaning |
|-|-|
| `spans` | These are the widths that it may run at, each with its headline's depth and the lines in each paragraph. Text runs in columns that are one grid column wide, or `text_width` wide. Put any space between stories in `headline_rows`. |
| `optional_paragraphs` | This many closing paragraphs may be trimmed. The default is none. |
| `pictures` | These are sizes to choose from. At most one is used, below the headline at the right. |
| `needs_picture` | If it's true, the story never runs without a picture. |
| `continue_after` | The story may be continued on another page, after at least this many paragraphs. A story is *cut* if it's trimmed or continued. |
| `start_page` | This *ties* the story to a page of an edition, so that it starts there or is held over. `fit` ignores it. |

Either call takes `Options` as a third argument. Its `budget` is the most steps that the search may take, and the default is 1,000,000. Headlines are kept from touching side by side, unless you set `allow_side_by_side_headlines`.

A measurement may be up to 1,000,000,000, and a span may have up to 1,000 text columns. If the input is past those limits or makes no sense, `fit` fails with an `InputError` that says what's wrong. A story that merely doesn't fit is held over.

### What you get
| Field of `Layout` | Meaning |
|-|-|
| `placements` | Each story that runs has its block, the span that was chosen, and rectangles for its headline, picture, text columns and any "continued on" line. Each text column says which line it starts at. |
| `held_over` | Each other story has a reason, which is `too_large` if it fits nowhere among the notices, and otherwise `no_room`. |
| `holes` | These rectangles are the space that's left. |
| `paragraphs` | Each paragraph of each story is `placed`, `trimmed`, `continued` or `held_over`. |
| `steps` | This much of the budget was spent. |

## Lay out an edition
`fit_edition` takes pages in order, each with its own grid and notices, and one list of stories. A story that may be continued can *jump*, which means that it starts on one page and finishes on a later one. The second block is its *continuation*. This program runs in the same way as the first:

```stet
import local/pagefit { Page, Span, Story }

fn main() {
  pages = [Page { columns: 1, rows: 10 }, Page { columns: 1, rows: 10 }]
  span = Span { columns: 1, headline_rows: 1, paragraph_lines: [4, 4, 4] }
  edition = pagefit.fit_edition(pages, [Story { spans: [span], continue_after: 1 }])
  for number, page in edition.pages {
    for placed in page.blocks {
      Console.print("page {number}: story {placed.story}, from paragraph {placed.first_paragraph}")
      if placed.continued_on is some(line) { Console.print("  continued on page {line.page}") }
      if placed.continued_from is some(line) { Console.print("  continued from page {line.page}") }
    }
  }
}
```
```text
page 0: story 0, from paragraph 0
  continued on page 1
page 1: story 0, from paragraph 2
  continued from page 0
```

A story jumps at most once. Its continuation may take any of its spans, and has no picture. It starts with a *jump headline*, which is as deep as the span's headline unless you set `jump_headline_rows`, and then a "continued from" line.

An `Edition` is like a `Layout`, but each of its `pages` has its own `blocks` and `holes`, and a placed paragraph names its page. A block's text columns count their lines from its `first_paragraph`. Its `continued_on` or `continued_from` has that line's rectangle and the other block's page. Bad input fails with an `EditionError`, which names the page or story.

If you don't know how many pages you need, offer a few too many, and set `is_spare: true` on any but the first. A spare page that stays blank is left out, unless a tied story starts on a later one. The rest close up, and the answer gives their printed numbers, which are their indexes in `edition.pages`. Each page's `position` is its index in the list that you offered.

## How it chooses
It takes the stories in order of rank, and runs each one that it finds room for. It will cut a story or drop its picture to let a lesser one run. So offer about as many as you want printed, and set `needs_picture` where a picture matters more than another story. It then aims to cut the least important stories first, to put important ones high, and to leave the holes at the bottom. The answer may not be the best possible, and a larger budget tends to help.

The most important story on a page is its *lead*. The lead starts at the highest row where the notices leave room for it, even if it has to be narrow or cut there, and no story starts above it. If a gap beside the masthead is meant to stay blank, cover it with a notice too.

At the default budget, a page of 12 stories takes about half a second, and an edition of 128 pages and 1,000 stories takes 4 to 7 seconds. Hundreds of small ads on a page take longer. The budget doesn't limit the time, which also grows with the number of stories and notices. bench/main.stet times these cases on your machine.

## What's proved and what's only tested
The compiler proves these of every answer from either call, at any budget, even 0. The exact claims are on the two calls in pagefit.stet.
- No block overlaps another or a notice, or runs off its page, and the holes are exactly what's left. Headlines don't touch side by side unless you allowed that.
- No paragraph goes missing, and a story is cut only as you allowed. A block holds exactly the lines of its paragraphs, in at most 1,000 text columns. Its parts have the sizes that you gave and don't overlap, and it has no row to spare.
- The most important story that can start on the front page leads it. Each page's lead starts as high as the notices let it, and nothing starts above it. In an edition, a start that needs a jump counts only if the more important stories leave room for the rest, and a continuation is judged from the paragraph that it starts at.
- A story is held over only if the more important ones, as they stand, leave it no room that keeps these rules. Its reason is right.
- In an edition, every jump lands on a later page at the next paragraph, and each end names the other. A tied story starts on no other page. The pages keep their order, and just the blank spare ones that no tie needs are left out.
- The search stays within its budget, and just the input that's past the limits or makes no sense is refused.

One more rule is proved for `fit`, and only tested for `fit_edition`. A story isn't left cut if it could run more, with the picture that it has, in the holes or by moving everything below it down as far as it grows. Room that would break a rule above doesn't count.

These are only tested:
- A call finishes and doesn't panic, with measurements of up to 1,000,000,000. The largest editions in the benchmark finish in time.
- An error names the right page, notice or story, and holes and held-over stories are listed in order.
- Text columns end level, and the picture and the "continued on" line are in the right places. On one page, no block could move straight up.
- Marking pages as spare doesn't change how stories are fitted.
- The search chooses well. On several hundred small pages and editions, it does as well as trying every layout. It can still miss a better one, above all on a crowded page.

## Working on the package
[NOTES.md](NOTES.md) has the rules in full, and the search's finer points. [src/README.md](src/README.md) is a guide to the code. To check a change, run `stet prove --thorough` and then `stet test --thorough --scripts`.
