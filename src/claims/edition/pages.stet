// Which pages of an edition are printed (rules 12 and 13), and what holds on each (rules 1, 5 and
// 7).
import ../../edition/edition { EditionPage }
import ../../page { Page }
import ../../story { Story }
import ../cells { are_the_holes, is_in_free_space, never_side_by_side, share_no_cell }

// Each printed page is one that was offered, and they're in the order given, each once.
pub spec fn are_in_offered_order(pages: [Page], laid: [EditionPage]) -> Bool {
  every number, later in laid {
    0 <= later.position < pages.size
      and every earlier in laid[..number] { earlier.position < later.position }
  }
}

pub spec fn has_every_fixed_page(pages: [Page], laid: [EditionPage]) -> Bool {
  every position, page in pages {
    page.is_spare or any each in laid { each.position == position }
  }
}

// A spare page is printed only if it has a block, or a tied story starts on a later page.
pub spec fn has_no_page_to_spare(pages: [Page], stories: [Story], laid: [EditionPage]) -> Bool {
  every each in laid {
    if pages.get(each.position) is some(page) and page.is_spare and each.blocks.size == 0 {
      any later in laid {
        later.position > each.position and starts_a_tied_story(stories, later)
      }
    }
  }
}

pub spec fn starts_a_tied_story(stories: [Story], laid: EditionPage) -> Bool {
  any placed in laid.blocks {
    placed.continued_from is none
      and stories.get(placed.story) is some(story)
      and story.start_page is not none
  }
}

// The blocks are in order of rank, with at most one for a story. They're clear of the notices and
// each other, none starts above the first, and the holes are what's left.
pub spec fn is_sound_page(page: Page, laid: EditionPage, keeps_headlines_apart: Bool) -> Bool {
  are_the_holes(page, laid.blocks.map(placed => placed.block), laid.holes)
    and every at, later in laid.blocks {
      is_in_free_space(page, later.block)
        and later.block.row >= laid.blocks[0].block.row
        and every earlier in laid.blocks[..at] {
          earlier.story < later.story
            and share_no_cell(earlier.block, later.block)
            and if keeps_headlines_apart { never_side_by_side(earlier.headline, later.headline) }
        }
    }
}
