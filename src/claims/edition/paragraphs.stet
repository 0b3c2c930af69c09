// Rules 3, 4 and 10 in an edition: where each paragraph is printed, and that every jump lands.
import ../../edition/edition { Edition, EditionBlock, EditionFate, EditionPage, JumpLine }
import ../../shape { Placement }
import ../../story { Story }
import ../typesetting { is_rest_typeset, is_typeset }

// A block on this page holds just the paragraphs whose fates name the page. Only a continuation
// starts after the first paragraph, and it isn't continued again. What follows a story's last block
// is optional, and is marked as trimmed.
pub spec fn holds_its_paragraphs(
  story: Story,
  fates: [EditionFate],
  page: Int,
  placed: EditionBlock,
) -> Bool {
  first = placed.first_paragraph
  end = first + paragraphs_on(fates, page)
  0 <= first < end <= fates.size
    and (every at, fate in fates { is_placed_on(fate, page) == (first <= at < end) })
    and (if placed.continued_on is none {
      fates.size - end <= story.optional_paragraphs
        and every at in end..fates.size { fates[at] == :trimmed }
    })
    and if placed.continued_from is none {
      first == 0 and is_typeset(story, as_placement(placed, placed.continued_on), end)
    } else {
      placed.continued_on is none
        and is_rest_typeset(story, as_placement(placed, placed.continued_from), first, end)
    }
}

pub spec fn paragraphs_on(fates: [EditionFate], page: Int) -> Int {
  fates.count(fate => is_placed_on(fate, page))
}

pub spec fn is_placed_on(fate: EditionFate, page: Int) -> Bool {
  fate is :placed(own) and own == page
}

pub spec fn as_placement(placed: EditionBlock, line: JumpLine?) -> Placement {
  Placement {
    story: placed.story,
    span: placed.span,
    block: placed.block,
    headline: placed.headline,
    picture: placed.picture,
    text_columns: placed.text_columns,
    jump_line: line?.rect,
  }
}

// If a block on this page names another page, the story has a block there that names this one. The
// continuation is the later of the two, and starts at the next paragraph.
pub spec fn is_linked(
  pages: [EditionPage],
  fates: [EditionFate],
  page: Int,
  placed: EditionBlock,
) -> Bool {
  (if placed.continued_on is some(line) {
    0 <= page < line.page < pages.size and any rest in pages[line.page].blocks {
      rest.story == placed.story
        and rest.continued_from?.page == page
        and rest.first_paragraph == paragraphs_on(fates, page)
    }
  })
    and if placed.continued_from is some(line) {
      0 <= line.page < page < pages.size and any start in pages[line.page].blocks {
        start.story == placed.story and start.continued_on?.page == page
      }
    }
}

// A story has a fate for each paragraph. Either it's held over and so are they, or it has a block.
pub spec fn is_accounted_for(story: Story, rank: Int, edition: Edition) -> Bool {
  fates = edition.paragraphs.get(rank) else return false
  story.spans.size > 0
    and fates.size == story.spans[0].paragraph_lines.size
    and if (any held in edition.held_over { held.story == rank }) {
      every fate in fates { fate == :held_over }
    } else {
      any page in edition.pages {
        any placed in page.blocks { placed.story == rank }
      }
    }
}
