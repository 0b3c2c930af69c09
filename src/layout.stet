// The finished page, as a caller sees it.
import ./board { Block, Board, lead_is_first }
import ./claims/cells { are_the_holes, is_in_free_space }
import ./claims/cuts { could_grow, is_as_long_as_it_can_be, is_rightly_cut, once_grown }
import ./claims/depth { Setting, fits_in, is_allowed }
import ./claims/fates { accounts_for }
import ./claims/held_over { could_run, is_rightly_held }
import ./claims/input { is_valid_story }
import ./claims/leading { is_rightly_led }
import ./claims/spots { Spot, could_run_among }
import ./claims/typesetting { holds_paragraphs }
import ./make_way { has_room_to_grow, lowered }
import ./rect { Rect, cells_show_contact, overlap }
import ./shape { Least, Placement, Shape, typeset }
import ./story { Fate, Story }

part proofs/layout

pub data Layout {
  // Both are in order of rank, and each story is in just one of them.
  placements: List<Placement>,
  held_over: List<HeldOver>,
  // What no block or notice covers, from the top down. Holes don't overlap.
  holes: List<Rect>,
  // `paragraphs[s][p]` is what became of paragraph p of story s.
  paragraphs: List<List<Fate>>,
  // How much of the budget was spent.
  steps: Int,
}

// `story` is a position in the list of stories.
pub data HeldOver { story: Int, reason: HoldReason }

pub type HoldReason =
  // It wouldn't fit around the notices even if it were the only story.
  | too_large
  // The search found no way to fit it in with the more important stories. Room above the lead
  // doesn't count.
  | no_room

pub fn describe(board: Board, blocks: [Block], steps: Int) -> Layout {
  proved require board.is_sound(blocks) and board.is_full(blocks, board.stories.size)
  proved require every block in blocks { board.runs_all_it_can(blocks, block) }
  claim result.steps == steps
  claim result.placements.size == blocks.size and are_placements_of(result.placements, blocks)
  claim is_rightly_led(board.page, board.stories, result.placements)
  claim are_the_holes(board.page, result.placements.map(placed => placed.block), result.holes)
  claim accounts_for(board.stories, result.placements, result.held_over, result.paragraphs)
  claim every placed in result.placements {
    holds_paragraphs(board.stories[placed.story], placed, result.paragraphs[placed.story])
  }

  claim every held in result.held_over {
    is_rightly_held(
      board.page,
      board.stories[held.story],
      held,
      result.placements,
      board.keeps_headlines_apart,
    )
  }

  claim every placed in result.placements {
    is_rightly_cut(
      board.page,
      board.stories[placed.story],
      placed,
      result.paragraphs[placed.story].count(fate => fate == :placed),
      result.placements,
      board.keeps_headlines_apart,
    )
  }

  claim every placed in result.placements {
    is_as_long_as_it_can_be(
      board.page,
      board.stories[placed.story],
      placed,
      result.paragraphs[placed.story].count(fate => fate == :placed),
      result.placements,
      board.keeps_headlines_apart,
    )
  }

  proof lead_is_first(board, blocks)
  var placements = List<Placement>(), held_over = List<HeldOver>(), paragraphs = List<List<Fate>>()
  for rank, story in board.stories {
    invariant are_placements_of(placements, blocks)
    invariant every at, block in blocks { (at < placements.size) == (block.story < rank) }
    invariant accounts_for(board.stories[..rank], placements, held_over, paragraphs)
    invariant every at, placed in placements {
      paragraphs[placed.story].count(fate => fate == :placed) == blocks[at].shape.paragraphs
    }

    // Later placements are all less important, so they don't change why a story was held over.
    invariant every held in held_over {
      is_rightly_held(
        board.page,
        board.stories[held.story],
        held,
        placements,
        board.keeps_headlines_apart,
      )
    }

    if blocks.get(placements.size) is some(block) and block.story == rank {
      placements.push(typeset(story, rank, block.shape, block.rect()))
      paragraphs.push(story.fates(block.shape.paragraphs))
    } else {
      spec ahead = blocks.filter(block => block.story < rank)
      prove blocks[..placements.size].filter(block => block.story < rank)
        == blocks[..placements.size]
      prove placements.filter(placed => placed.story < rank) == placements
      prove every spot: Spot {
        not could_run(board.page, story, spot, placements, board.keeps_headlines_apart)
      } by {
        shapes_are_enough(board, ahead, placements, rank, Least {}, spot)
      }

      reason: HoldReason = if board.fits_alone(rank) { :no_room } else { :too_large }
      held_over.push(HeldOver { story: rank, reason })
      paragraphs.push(story.fates(0))
    }
  }

  prove every at, placed in placements {
    is_rightly_cut(
      board.page,
      board.stories[placed.story],
      placed,
      blocks[at].shape.paragraphs,
      placements,
      board.keeps_headlines_apart,
    )
  } by {
    cut_is_needed(board, blocks, placements, at)
  }

  prove every at, placed in placements {
    is_as_long_as_it_can_be(
      board.page,
      board.stories[placed.story],
      placed,
      blocks[at].shape.paragraphs,
      placements,
      board.keeps_headlines_apart,
    )
  } by {
    length_is_enough(board, blocks, placements, at)
  }

  holes = board.page.holes(placements.map(placed => placed.block))
  Layout { placements, held_over, holes, paragraphs, steps }
}
