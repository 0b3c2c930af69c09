// Rule 6 in an edition: when a story may be held over.
import ../../edition/edition { EditionPage }
import ../../layout { HeldOver }
import ../../page { Page }
import ../../story { Story }
import ./courses { Course, could_take_course, has_a_course }

// The story could run nowhere, and its reason is the right one. Only the more important stories
// count as being in the way.
pub spec fn is_rightly_held_from_edition(
  pages: [Page],
  story: Story,
  held: HeldOver,
  laid: [EditionPage],
  keeps_headlines_apart: Bool,
) -> Bool {
  (every course: Course {
    not could_take_course(pages, story, held.story, course, laid, keeps_headlines_apart)
  }) and (held.reason == :no_room) == has_a_course(pages, story)
}
