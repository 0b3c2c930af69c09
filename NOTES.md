# Notes

## Open questions
None.

## Rules that must always hold
These hold at any budget, and comments and tests cite them by number. Rules 1 to 9 are for both calls. In an edition, a continuation has its story's rank, and every page that was offered counts as room, even one that's then left out.

1. Nothing is printed over another story or a notice, or off the page.
2. The most important story that can start on the front page, even cut, leads it. The page of `fit` is a front page. On any page, the most important story with a block there starts at the highest row where the notices leave room for it, in any span, picture and cut that the caller allowed. That's what SPEC.md means by "the highest free row". Nothing starts above it, and free cells above it are holes. In an edition, a cut counts only if the rest could land among the more important stories, and a continuation's jump is taken as it stands.
3. Only paragraphs that are marked optional are trimmed, and the last goes first. A story is continued only if the caller allowed it.
4. No paragraph goes missing. Each is printed once, in order, with a place in its story's block for every line, or is trimmed, or is held over with its whole story. `fit` may also mark it as continued.
5. Two headlines or jump headlines never run side by side, unless the caller allowed it.
6. A story isn't held over if it would fit where a hole or a less important story is, unless running it there would break rule 2 or rule 5. So room above the lead doesn't count, and its headline has to clear those of the more important stories. In an edition, that covers every page that it may start on, with or without a jump. It's `too_large` if it couldn't run with the page or edition to itself, and otherwise `no_room`.
7. The holes are exactly the space that's left.
8. A story isn't cut if it could run more where it stands, by moving everything below it down to make way, however many paragraphs it would gain at once. Making way means moving down by no more than the story grows. Nor could a cut story run more paragraphs, with the picture that it has, at any span and place in the space that its own blocks and the holes make up, while the other blocks stay put and rules 2 and 5 hold. In an edition, its paragraphs are counted over both blocks, and the holes are those of every page, with or without a jump.
9. No block has more than 1,000 text columns.

An edition has four more:

10. Every jump lands: a continued story has exactly one continuation, on a later page, starting at its next paragraph, and each names the other's page.
11. A tied story never starts on another page. Its tie is both that page's position in the caller's list and its printed number, so no page before it is left out.
12. A page that isn't spare, or that has any part of a story on it, is never left out.
13. The pages that remain are in the order that they were offered, each once.

## Other rules
### Blocks
- Two headlines are side by side if their blocks touch and the headlines share a row. One column between them, even an empty one, keeps them apart on any grid.
- Text columns end level. If the last row isn't full, it's filled from the left.
- The "continued on" line takes one line of a text column, after the last line of text.
- The "continued from" line is the top line of a continuation's first text column, and counts when the columns are leveled. If that column has no other line, it's left out of `text_columns`.
- A picture may be narrower than its block. A text column that it covers any of starts below it.
- Blank space inside a block, such as below a short column, isn't a hole.

### Cuts
- Stories are cut only between paragraphs, and a story's first paragraph is never trimmed, even if it's marked optional.
- A story is continued only if a paragraph that isn't optional is left over. Its optional paragraphs then go with it. `fit` trims none of them, but an edition may trim them from the continuation. So a story may jump early to save its optional paragraphs, but never with those alone.
- Rule 8 doesn't make a story leave a page that it leads, if the blocks left there would break rule 2. It stays trimmed if leaving would get another story held over.

### Ties and spare pages
- A tie only fixes where a story starts. It gives no call on that page's room ahead of a more important story, and it keeps no spare page between the story and its continuation. A tied story that's held over keeps no page.
- A spare page's notices don't keep it, and no story is cut or moved to empty one.

### Input
- A span that's wider than the page, or a picture that's wider than a span, is passed over and isn't an error. A span of more than 1,000 text columns is an error even then.
- Notices may overlap each other, but have to be wholly on the page.
- `fit` ignores a spare mark and `jump_headline_rows`, even a bad one. An edition is refused for no pages, a spare front page, a tie to a missing page or a jump headline's depth that's out of range.
- Of several faults, the error is for a negative budget, then a page's size or notices, then a spare front page, and then the first story with any fault. Errors count pages as they were offered.

### What the search aims for
None of these is promised.
- Each story gets some of the budget to look for room, however many ahead of it don't fit. On one page, nearly all of the budget is spent whenever two or more stories run. Fitting one story at a time among the others isn't counted against it.
- On one page, of two layouts that run the same stories with the same pictures, and continue the same ones, the better runs more paragraphs of the most important story where they differ. That's so however many the lesser stories lose, and however high anything sits.
- On one page, a story is trimmed sooner than it loses its picture, and sooner than a lesser one is continued. Otherwise pictures are weighed against cuts, by rank, so a story may be trimmed to keep a lesser one's picture.
- Height is weighed against leaving the holes low, so minor stories may not run down a page in order of rank.
- In an edition, room for a story is sought with no new jump before it's sought with one. So over many editions, allowing jumps runs a better set at least as often as a worse one, though one edition can come out worse.
- Each story of an edition in turn then gets as much as it can of these, in this order: a picture, its paragraphs, an early page, paragraphs before the jump, and a near landing. A lesser story may be moved, cut or lose its picture for any of them. So a story is continued sooner than it's trimmed or starts later, and a roomy edition has many jumps and blank pages at the back.
