# Reviews

## 2027-01-08, of bc83468
Sizes are columns by rows, and positions count from 0. Unless it says otherwise, a story has one span of one column, a headline of one row, no picture and nothing optional, and the options are the defaults. Numbers in brackets are the lines in each paragraph.

### Bug
**At a small budget, `fit` leaves a story cut that could run whole where it stands.**
- Input: the page is 2 by 12, with notices in column 0 on row 4 and on rows 7 to 9. Story 0 is [3]. Story 1 is [2], at a span of 2 only. Story 2 is [2, 3, 2], with the last two optional. The budget is 0 or 10.
- Right answer: story 2 runs whole on rows 1 to 8 of column 1, and story 1 moves down five rows, to rows 10 and 11. Rule 8 in NOTES.md says that a story isn't cut if it could run more by moving everything below it down, "at any budget". README.md says that a budget of 0 keeps every rule.
- What it did: story 2 is on rows 1 to 3 with two paragraphs trimmed, story 1 is on rows 5 and 6, and rows 10 and 11 are a hole.
- It gives the right answer at a budget of 30 or the default, or if story 2 is [2, 5] with the last optional. So does `fit_edition` on the same page, at a budget of 0.
- It's rare: 4 of 1.5 million generated pages, at budgets of 0 to 100. A continued story can be left short in the same way.

### For the owner to decide
README.md or NOTES.md allows each of these, and each was seen.
1. **A tie prints blank spare pages.** Six pages are each 1 by 10, and all but the first are spare. Two stories are each [5], and the second is tied to page 5. All six pages are printed, four of them blank, though the ticket says to leave out as many as can be. This is the open question in NOTES.md.
2. **A story is trimmed to let a lesser one run, while a spare page that would hold it whole is left out.** The pages are 1 by 2, 1 by 10 with a notice on row 4, and a spare 1 by 10. Story 0 is [1], and story 1 is [1, 6] with the last optional. Stories 2 and 3 are [4] and [1], both tied to page 1. Story 1 is trimmed to lead page 1, since story 3 may not start above story 2 there.
3. **At a budget of 0, a tied story is held over while a spare page is left out.** Three pages are each 1 by 10, and the last two are spare. Three stories are each [9], and the last is tied to page 1. Story 1 takes page 1, and story 2 is `no_room`. At the default budget all three run.
4. **The lead loses optional paragraphs or its picture, while a spare page is left out.** The pages are 1 by 10 and a spare 1 by 20. The only story is [5, 5, 5], with the last two optional, and may be continued after one. It loses both, and the spare page is left out. You settled that a story doesn't jump only for optional paragraphs, but the lead can't move whole to a later page as others do. Likewise, a lead of [3] runs without its picture of 1 by 9.
5. **A huge budget can't be used to mean "no limit".** Two stories of [1] on a page of 1 by 10 take 5 seconds at a budget of 100,000,000, and the time grows in step with the budget.

### What else was tried
All of it went through a caller and tests that aren't committed, and found nothing more.
- 3 million small generated editions, with ties, jumps and spare pages, at budgets of 0 to 2,000. None panicked or hung. Another 1.2 million passed the project's own audit at each of three budgets.
- The 1.5 million pages above were checked by a separate model of rule 8's first half, and for blocks that could move up.
- Pages and editions cut from a known perfect fit. Single pages, and editions with every story tied, ran them all. Editions with no slack and no ties usually held over one or two of 20, which README.md allows.
- Many identical stories, tied stories ranked below many others, and the same stories offered from 16 to 216 pages. At the default budget, more spare pages cost no story and added no printed page on average.
- No stories, only a story that's too large, and a spare front page along with a bad page.
- Times for stories of up to 600 paragraphs, 500 pages, a grid of 600 columns, and over 500 notices on a page. The slowest was the last, at 11 seconds. The benchmark is within README.md's times.

## 2027-01-08, of 0b3e01b
A second review of the same code, with the notation above. The first tried mostly small editions, and one large measurement at a time, so this one tried editions of a real size. The bug above is still there.

### Bug
**`fit_edition` takes minutes on a large, overfull edition of long stories that may be continued.**
- Input: 128 pages are each 6 by 100, with no notices. There are 1,000 stories. Each has 30 paragraphs of 6 lines, with the last 10 optional, spans of 1 to 6, a headline of 3 rows, and pictures of 1 by 8 and 2 by 14. Each may be continued after two paragraphs.
- Right answer: an edition in seconds. README.md says that 1,000 stories for 128 pages take 15 to 20 seconds, and the benchmark's take 14 on the same machine. These same stories take 10 seconds if they may not be continued.
- What it did: it took 141 seconds, and ran 504 stories, where the 10-second call runs 512. With 15 to 30 paragraphs of mixed lengths, and a notice on each page, it took 191 seconds.
- A small budget is no way out. At a budget of 0 it takes 51 seconds, against 1 if they may not be continued. README.md warns that the budget doesn't limit the time, but its figures for this size give no hint of minutes.
- 400 of these stories for 64 pages take 22 seconds, and 10,000 for 16 pages take 47.

### For the owner to decide
1. **A story does jump only to save an optional paragraph,** though NOTES.md and the ticket say that it doesn't. Two pages are each 1 by 10, and the second is spare. The only story is [4, 4, 4], with the last optional, and may be continued after one. Trimmed, it would fit on rows 0 to 8 of the front page. Instead it jumps after one paragraph, rows 6 to 9 of the front page are a hole, and the spare page is printed. Rule 8 asks for this, so the two rules disagree. What's built is narrower than the sentence: a continuation always has a paragraph that isn't optional. With the last two optional, the story is trimmed and the spare page is left out.
2. **Letting stories be continued can get fewer of them run.** Eight pages are each 6 by 100. There are 179 stories of [6, 6, 6, 6], at spans of 1 to 6, with a headline of 3 rows. 155 run, but only 149 if each may be continued after two. Ten times the budget runs 160. Of 72 such editions, allowing jumps ran fewer stories in 8, and more in 30.
3. **Pages of small ads are slow.** Four pages are each 10 by 160. There are 1,500 stories of [2, 2], with the last optional, at spans of 1 and 2. They all run, but it takes 95 seconds, or 45 at a tenth of the budget. README.md says only that a step takes longer with more stories.

### What else was tried
All of it went through a caller that isn't committed, added by `stet add`. The checks were written afresh, and share nothing with the project's audit. They found nothing more.
- 700 newspaper-like editions at the default budget, of 2 to 24 pages and up to 200 stories, with mastheads, adverts, pictures, wide text columns, jump headlines and ties. None took 2 seconds.
- Those and 10,000 dense editions, the latter at budgets of 0 to 30,000, were checked for level text columns, the places of pictures and jump lines, the order of holes, and both halves of rule 8. The second half left out stories that lead a page, or would come to.
- 80,000 dense single pages, with deep headlines and pictures, for rule 8's first half at budgets of 0 to 10,000. On 10,000 of them, no story below the lead lacked a picture that the holes had room for.
- 50,000 editions of one story, against trying every picture, cut, jump and page. Each was the best by README.md's order of aims.
- 100,000 small editions. At a budget of 20,000, none ran a worse set of stories than at 0.
- 30,000 pages and editions gave the same answer with their notices repeated and reversed, and `fit` ignored bad ties and jump headlines. Scaled up to a billion columns and rows, none panicked or hung.
- Stories of up to 500 one-line paragraphs, a grid of 24 columns, a magazine of 200 pages, README.md's two examples and the demo.
