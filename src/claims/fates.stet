// Rules 3 and 4 on one page: what may become of each paragraph.
import ../layout { HeldOver }
import ../shape { Placement }
import ../story { Fate, Story }

// Each story is listed once, as placed or as held over, and its paragraphs' fates agree with that.
pub spec fn accounts_for(
  stories: [Story],
  placements: [Placement],
  held_over: [HeldOver],
  paragraphs: [List<Fate>],
) -> Bool {
  paragraphs.size == stories.size
    and placements.size + held_over.size == stories.size
    and (every placed in placements {
      0 <= placed.story < stories.size and is_running(paragraphs[placed.story])
    })
    and (every held in held_over {
      0 <= held.story < stories.size and is_held_over(paragraphs[held.story])
    })
    and every rank, story in stories {
      is_fairly_cut(story, paragraphs[rank])
        and ((any placed in placements { placed.story == rank })
          or any held in held_over { held.story == rank })
    }
}

// Each paragraph has one fate. Only optional ones are trimmed, only from the end and never the
// first, and nothing is continued sooner than the editor allowed.
pub spec fn is_fairly_cut(story: Story, fates: [Fate]) -> Bool {
  fates.size == story.spans[0].paragraph_lines.size and every at, fate in fates {
    (if fate == :trimmed { at > 0 and at >= fates.size - story.optional_paragraphs })
      and (if fate == :continued { story.continue_after is some(fewest) and at >= fewest })
      and if fate != :placed {
        every later in at..fates.size { fates[later] == fate }
      }
  }
}

pub spec fn is_running(fates: [Fate]) -> Bool {
  fates.size > 0 and fates[0] == :placed and every fate in fates { fate != :held_over }
}

pub spec fn is_held_over(fates: [Fate]) -> Bool {
  every fate in fates { fate == :held_over }
}
