# Notes

## Open questions
- **May a story be trimmed so that a less important one keeps its picture?** It may here. Rank settles the cuts only among layouts with the same pictures, and the pictures are chosen by weighing them against cuts. The alternative is to drop every lesser story's picture before a better story loses a paragraph.

## Rules that must always hold
1. Nothing is printed over another story or a notice, or off the page.
2. The lead is the most important story that fits anywhere among the notices, and it always runs. It starts at the highest row where the notices leave room for it, in any span, picture and cut that I allowed. That's what SPEC.md means by "the highest free row". No story starts above it, and free cells above it are holes.
3. Only paragraphs that I marked optional are trimmed, and the last goes first. A story is continued only if I allowed it.
4. No paragraph goes missing: each is placed, trimmed, continued or held over, and every placed line has a place in its story's block.
5. Two headlines never run side by side, unless I allowed it.
6. A story isn't held over if it would fit where a hole or a less important story is, unless running it there would break rule 2 or rule 5. So room above the lead doesn't count, and its headline has to clear those of the more important stories.
7. The holes are exactly the space that's left.
8. A story isn't cut if it could run more where it stands, by moving everything below it down to make way. Nor could a trimmed or continued story run more paragraphs, with the picture that it has, at any span and place in the space that its own block and the holes make up, while the other blocks stay put and rules 2 and 5 hold. This is so at any budget.

## Other rules
- Two headlines are side by side if their blocks touch and the headlines share a row. One column between them, even an empty one, keeps them apart on any grid.
- Stories are cut only between paragraphs, and a story's first paragraph is never trimmed, even if it's marked optional.
- A story is continued only if a paragraph that isn't optional is left over. Its optional paragraphs then go with it, and none is trimmed.
- The "continued on" line takes one line of a text column, after the last line of text.
- Text columns end level. If the last row isn't full, it's filled from the left.
- Blank space inside a block, such as below a short column, isn't a hole.
- A picture may be narrower than its block. A text column that it covers any of starts below it.
- A span that's wider than the page, or a picture that's wider than a span, is passed over and isn't an error.
- Notices may overlap each other, but have to be wholly on the page.
