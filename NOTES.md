# Notes

## Open questions
None.

## Rules that must always hold
1. Nothing is printed over another story or a notice, or off the page.
2. The lead is the most important story that fits anywhere among the notices, and it always runs. It starts at the highest row where the notices leave room for it, in any span, picture and cut that I allowed. That's what SPEC.md means by "the highest free row". No story starts above it, and free cells above it are holes.
3. Only paragraphs that I marked optional are trimmed, and the last goes first. A story is continued only if I allowed it.
4. No paragraph goes missing: each is placed, trimmed, continued or held over, and every placed line has a place in its story's block.
5. Two headlines never run side by side, unless I allowed it.
6. A story isn't held over if it would fit where a hole or a less important story is, unless running it there would break rule 2 or rule 5. So room above the lead doesn't count, and its headline has to clear those of the more important stories.
7. The holes are exactly the space that's left.
8. A story isn't cut if it could run more where it stands, by moving everything below it down to make way, however many paragraphs it would gain at once. Making way means moving down by no more than the story grows. Nor could a trimmed or continued story run more paragraphs, with the picture that it has, at any span and place in the space that its own block and the holes make up, while the other blocks stay put and rules 2 and 5 hold. This is so at any budget.

No block has more than 1,000 text columns, in either call.

In an edition, those hold at any budget, and a continuation has its story's rank. Rule 5 covers jump headlines, and three of the rules reach further:
- Rule 2: the front page is led by the most important story that can start there, even cut. On each page, the most important story with a block there starts as high as the notices let it, and nothing starts above it. A cut counts only if the rest could land among the more important stories. For a continuation, the jump is taken as it stands.
- Rule 6 covers every page that a story may start on, with or without a jump. A story is `too_large` if it couldn't run with the edition to itself, and otherwise `no_room`.
- Rule 8 counts a story's paragraphs over both blocks. Its second half covers the holes of every page, with or without a jump.

Those three count every page that I offered, even one that's then left out. An edition has five more:

9. Every jump lands: a continued story has exactly one continuation, on a later page, starting at its next paragraph, and each names the other's page.
10. Each paragraph is printed once, in order, or is optional and trimmed, or is held over with its whole story.
11. A tied story never starts on another page. Its tie is both that page's position in my list and its printed number, so no page before it is left out.
12. A page that isn't spare, or that has any part of a story on it, is never left out.
13. The pages that remain are in the order that I gave, each once.

## Other rules
- Two headlines are side by side if their blocks touch and the headlines share a row. One column between them, even an empty one, keeps them apart on any grid.
- Stories are cut only between paragraphs, and a story's first paragraph is never trimmed, even if it's marked optional.
- A story is continued only if a paragraph that isn't optional is left over. Its optional paragraphs then go with it. The one-page call trims none of them, but an edition may trim them from the continuation.
- The "continued on" line takes one line of a text column, after the last line of text.
- Text columns end level. If the last row isn't full, it's filled from the left.
- Blank space inside a block, such as below a short column, isn't a hole.
- A picture may be narrower than its block. A text column that it covers any of starts below it.
- A span that's wider than the page, or a picture that's wider than a span, is passed over and isn't an error. A span of more than 1,000 text columns is an error even then.
- Notices may overlap each other, but have to be wholly on the page.
- The "continued from" line is the top line of a continuation's first text column, and counts when the columns are leveled. If that column has no other line, it's left out of `text_columns`.
- A tie only fixes where a story starts. It gives no call on that page's room ahead of a more important story.
- In an edition, a story that has to be cut wherever it goes starts on the earliest page where it keeps the most.
- Rule 8 doesn't make a story leave a page that it leads, if the blocks left there would break rule 2. It stays trimmed if leaving would get another story held over.
- In an edition, a lesser story loses its picture before a better one is trimmed. The one-page call weighs the two.
- In an edition, a story is continued sooner than trimmed, but its continuation always has a paragraph that isn't optional. So it may jump early to save its optional paragraphs, but never with those alone.
- Every blank spare page is left out, with its notices and holes, unless rule 11 keeps it. A tied story that's held over keeps no page, and the tie doesn't reach a continuation's page.
- The spare mark doesn't change how stories are fitted, and the one-page call ignores it.
- Jump lines and fates give printed page numbers, from 0. Errors count pages as I offered them.
- An edition whose front page is spare is refused. If any page also has a bad size or notice, that's the error.
