# Finding your way in the code
Read ../pagefit.stet first. It has both calls, and their claims say what a caller is promised. The last three lines of each call are its plan: a search proposes blocks within the budget, `settle` keeps those that obey the rules and fills in the rest, and `describe` turns them into the answer. So the rules never depend on how well the search does.

Then read the one-page code in this folder, from board.stet, since edition/ builds on it. "Rule 2" and the like are the numbered rules in ../NOTES.md.

## Board, Sheet and Book
| Type | What it is |
|-|-|
| `Sheet` | One page's free space and its top row. It knows no stories, so both calls use it to place blocks. |
| `Board` | All that's fixed for `fit`: one page, the stories, their shapes, and which of them leads from what row. It has one Sheet. |
| `Book` | All that's fixed for `fit_edition`: the pages, the stories and their ways. A page's lead depends on where the other stories go, so a Book makes a Sheet for any page and top row that it's given. |

A `Shape` is one size that a story can take, and a `Block` is a shape at a place. In an edition, a `Leg` is a block on a page, and a `Run` is a story's one or two legs. A `Way` is the shapes that go with one place to jump, or with no jump, and a `Standing` says how well a run serves its story.

## The running code
| Job | Files |
|-|-|
| Check the input | page, story, rect |
| Measure and typeset a story | frame, shape, jump |
| Place blocks on any page | sheet, make_way, plan, walk, merit |
| Pay for finding room | budget |
| Lay out one page | board, search, settle, layout |
| Lay out an edition | edition/: book, run, search, settle, spare, edition |
| Find one story's run | edition/: seat, which uses survey, gaps and leg |
| Say whether a run keeps the rules | edition/: judge, lead |
| Move many stories to make room, and then arrange them | edition/: draft, pack, promote, polish |

## The code that judges it
Nothing in these folders is part of the built package.

- claims/ has the words that the claims on the two calls are written in. They use the package's types and call none of its code, so read them to learn what's proved. Start with cells.stet and depth.stet.
- proofs/ and edition/proofs/ have lemmas, and the words that the inner functions' claims use. You need them only to mend a proof.
- ../tests has a file for each topic. Its model and audit files are a slow second opinion on the rules. A module's own tests are beside it, and they all share stories.stet, helpers.tests and drawn.tests.

Some of the claims' words and the models look like copies of the running code. Keep them apart from it, so that one slip can't change both.
