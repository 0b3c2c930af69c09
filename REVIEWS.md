# Reviews

## 2027-01-08, of bc83468
Sizes are columns by rows, and positions count from 0. Unless it says otherwise, a story has one span of one column, a headline of one row, no picture and nothing optional, and the options are the defaults. Numbers in brackets are the lines in each paragraph.

### Bug
**At a small budget, `fit` leaves a story cut that could run whole where it stands.**
- Input: the page is 2 by 12, with notices in column 0 on row 4 and on rows 7 to 9. Story 0 is [3]. Story 1 is [2], at a span of 2 only. Story 2 is [2, 3, 2], with the last two optional. The budget is 0 or 10.
- Right answer: story 2 runs whole on rows 1 to 8 of column 1, and story 1 moves down five rows, to rows 10 and 11. Rule 8 in NOTES.md says that a story isn't cut if it could run more by moving everything below it down, "at any budget". README.md says that a budget of 0 keeps every rule.
- What it did: story 2 is on rows 1 to 3 with two paragraphs trimmed, story 1 is on rows 5 and 6, and rows 10 and 11 are a hole.
- It gives the right answer at a budget of 30 or the default, or if story 2 is [2, 5] with the last optional. So does `fit_edition` on the same page, at a budget of 0.
- It's rare: 4 of 1.5 million generated pages, at budgets of 0 to 100. A continued story can be left short in the same way.

### For the owner to decide
README.md or NOTES.md allows each of these, and each was seen.
1. **A tie prints blank spare pages.** Six pages are each 1 by 10, and all but the first are spare. Two stories are each [5], and the second is tied to page 5. All six pages are printed, four of them blank, though the ticket says to leave out as many as can be. This is the open question in NOTES.md.
2. **A story is trimmed to let a lesser one run, while a spare page that would hold it whole is left out.** The pages are 1 by 2, 1 by 10 with a notice on row 4, and a spare 1 by 10. Story 0 is [1], and story 1 is [1, 6] with the last optional. Stories 2 and 3 are [4] and [1], both tied to page 1. Story 1 is trimmed to lead page 1, since story 3 may not start above story 2 there.
3. **At a budget of 0, a tied story is held over while a spare page is left out.** Three pages are each 1 by 10, and the last two are spare. Three stories are each [9], and the last is tied to page 1. Story 1 takes page 1, and story 2 is `no_room`. At the default budget all three run.
4. **The lead loses optional paragraphs or its picture, while a spare page is left out.** The pages are 1 by 10 and a spare 1 by 20. The only story is [5, 5, 5], with the last two optional, and may be continued after one. It loses both, and the spare page is left out. You settled that a story doesn't jump only for optional paragraphs, but the lead can't move whole to a later page as others do. Likewise, a lead of [3] runs without its picture of 1 by 9.
5. **A huge budget can't be used to mean "no limit".** Two stories of [1] on a page of 1 by 10 take 5 seconds at a budget of 100,000,000, and the time grows in step with the budget.

### What else was tried
All of it went through a caller and tests that aren't committed, and found nothing more.
- 3 million small generated editions, with ties, jumps and spare pages, at budgets of 0 to 2,000. None panicked or hung. Another 1.2 million passed the project's own audit at each of three budgets.
- The 1.5 million pages above were checked by a separate model of rule 8's first half, and for blocks that could move up.
- Pages and editions cut from a known perfect fit. Single pages, and editions with every story tied, ran them all. Editions with no slack and no ties usually held over one or two of 20, which README.md allows.
- Many identical stories, tied stories ranked below many others, and the same stories offered from 16 to 216 pages. At the default budget, more spare pages cost no story and added no printed page on average.
- No stories, only a story that's too large, and a spare front page along with a bad page.
- Times for stories of up to 600 paragraphs, 500 pages, a grid of 600 columns, and over 500 notices on a page. The slowest was the last, at 11 seconds. The benchmark is within README.md's times.
