# Notes

## Open questions
None.

## Rules that must always hold
These hold at any budget, and comments and tests cite them by number. Rules 1 to 9 are for both calls. In an edition, a continuation has its story's rank, and every page that was offered counts as room, even one that's then left out.

1. Nothing is printed over another story or a notice, or off the page.
2. The most important story that can start on the front page, even cut, leads it. The page of `fit` is a front page. On any page, the most important story with a block there starts at the highest row where the notices leave room for it, in any span, picture and cut that the caller allowed. That's what SPEC.md means by "the highest free row". Nothing starts above it, and free cells above it are holes. In an edition, a cut counts only if the rest could land among the more important stories, and a continuation's jump is taken as it stands.
3. Only paragraphs that are marked optional are trimmed, and the last goes first. A story is continued only if the caller allowed it.
4. No paragraph goes missing. Each is printed once, in order, with a place in its story's block for every line, or is trimmed, or is held over with its whole story. `fit` may also mark it as continued.
5. Two headlines or jump headlines never run side by side, unless the caller allowed it.
6. A story isn't held over if it would fit where a hole or a less important story is, unless running it there would break rule 2 or rule 5. So room above the lead doesn't count, and its headline has to clear those of the more important stories. In an edition, that covers every page that it may start on, with or without a jump. It's `too_large` if it couldn't run with the page or edition to itself, and otherwise `no_room`.
7. The holes are exactly the space that's left.
8. A story isn't cut if it could run more where it stands, by moving everything below it down to make way, however many paragraphs it would gain at once. Making way means moving down by no more than the story grows. Nor could a cut story run more paragraphs, with the picture that it has, at any span and place in the space that its own blocks and the holes make up, while the other blocks stay put and rules 2 and 5 hold. In an edition, its paragraphs are counted over both blocks, and the holes are those of every page, with or without a jump.
9. No block has more than 1,000 text columns.

An edition has four more:

10. Every jump lands: a continued story has exactly one continuation, on a later page, starting at its next paragraph, and each names the other's page.
11. A tied story never starts on another page. Its tie is both that page's position in the caller's list and its printed number, so no page before it is left out.
12. A page that isn't spare, or that has any part of a story on it, is never left out.
13. The pages that remain are in the order that they were offered, each once.

## Other rules
- Two headlines are side by side if their blocks touch and the headlines share a row. One column between them, even an empty one, keeps them apart on any grid.
- Stories are cut only between paragraphs, and a story's first paragraph is never trimmed, even if it's marked optional.
- A story is continued only if a paragraph that isn't optional is left over. Its optional paragraphs then go with it. The one-page call trims none of them, but an edition may trim them from the continuation.
- The "continued on" line takes one line of a text column, after the last line of text.
- Text columns end level. If the last row isn't full, it's filled from the left.
- Blank space inside a block, such as below a short column, isn't a hole.
- A picture may be narrower than its block. A text column that it covers any of starts below it.
- A span that's wider than the page, or a picture that's wider than a span, is passed over and isn't an error. A span of more than 1,000 text columns is an error even then.
- Notices may overlap each other, but have to be wholly on the page.
- The "continued from" line is the top line of a continuation's first text column, and counts when the columns are leveled. If that column has no other line, it's left out of `text_columns`.
- A tie only fixes where a story starts. It gives no call on that page's room ahead of a more important story.
- In an edition, a story that has to be cut wherever it goes starts on the earliest page where it keeps the most.
- Rule 8 doesn't make a story leave a page that it leads, if the blocks left there would break rule 2. It stays trimmed if leaving would get another story held over.
- In an edition, a lesser story loses its picture before a better one is trimmed. The one-page call weighs the two.
- In an edition, a story is continued sooner than trimmed, but its continuation always has a paragraph that isn't optional. So it may jump early to save its optional paragraphs, but never with those alone.
- Every blank spare page is left out, with its notices and holes, unless rule 11 keeps it. A tied story that's held over keeps no page, and the tie doesn't reach a continuation's page.
- Jump lines and fates give printed page numbers, from 0. Errors count pages as I offered them.
- An edition whose front page is spare is refused. If any page also has a bad size or notice, that's the error.
