// The finished page, as a caller sees it.
import ./board { Block, Board }
import ./rect { Rect }
import ./shape { Placement, typeset }
import ./story { Fate }

pub data Layout {
  // Both are in order of rank, and each story is in just one of them.
  placements: List<Placement>,
  held_over: List<HeldOver>,
  // What no block or notice covers, from the top down. Holes don't overlap.
  holes: List<Rect>,
  // `paragraphs[s][p]` is what became of paragraph p of story s.
  paragraphs: List<List<Fate>>,
  // How much of the budget was spent.
  steps: Int,
}

// `story` is a position in the list of stories.
pub data HeldOver { story: Int, reason: HoldReason }

pub type HoldReason =
  // It wouldn't fit around the notices even if it were the only story.
  | too_large
  // It would be the most important story on the page, but it can't start at the highest free row.
  | cannot_lead
  // The search found no way to fit it in with the more important stories.
  | no_room

// `blocks` is in order of rank.
pub fn describe(board: Board, blocks: [Block], steps: Int) -> Layout {
  claim are_placements_of(result.placements, blocks)

  var placements = List<Placement>(), held_over = List<HeldOver>(), paragraphs = List<List<Fate>>()
  for rank, story in board.stories {
    invariant are_placements_of(placements, blocks)

    if blocks.get(placements.size) is some(block) and block.story == rank {
      placements.push(typeset(story, rank, block.shape, block.rect()))
      paragraphs.push(story.fates(block.shape.paragraphs))
    } else {
      held_over.push(HeldOver {
        story: rank,
        reason: hold_reason(board, rank, placements.is_empty()),
      })

      paragraphs.push(story.fates(0))
    }
  }

  holes = board.page.holes(blocks.map(block => block.rect()))
  Layout { placements, held_over, holes, paragraphs, steps }
}

fn hold_reason(board: Board, story: Int, would_lead: Bool) -> HoldReason {
  if not board.fits_alone(story) {
    :too_large
  } else if would_lead {
    :cannot_lead
  } else {
    :no_room
  }
}

spec fn are_placements_of(placements: [Placement], blocks: [Block]) -> Bool {
  placements.size <= blocks.size and every at, placed in placements {
    placed.story == blocks[at].story
      and placed.block == blocks[at].rect()
      and placed.headline == blocks[at].headline()
  }
}
