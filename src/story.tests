const narrow = Span { columns: 1, headline_rows: 2, paragraph_lines: [4, 3, 5, 2, 2] }
const plain = Story { spans: [narrow] }

fn stops(story: Story) -> List<Int> {
  [-1, 0, 1, 2, 3, 4, 5, 6].filter(kept => story.may_stop_after(kept))
}

test "a story stops early only where its editor allowed" {
  expect stops(plain) == [5]
  expect stops(Story { ..plain, optional_paragraphs: 2 }) == [3, 4, 5]
  expect stops(Story { ..plain, optional_paragraphs: 5 }) == [1, 2, 3, 4, 5]
  expect stops(Story { ..plain, continue_after: 2 }) == [2, 3, 4, 5]
  expect stops(Story { ..plain, optional_paragraphs: 1, continue_after: 9 }) == [4, 5]
}

test "a story is trimmed, continued or held over, and never two of those" {
  story = Story { ..plain, optional_paragraphs: 2, continue_after: 1 }
  expect story.fates(5) == [:placed, :placed, :placed, :placed, :placed]
  expect story.fates(3) == [:placed, :placed, :placed, :trimmed, :trimmed]
  expect story.fates(2) == [:placed, :placed, :continued, :continued, :continued]
  expect story.fates(0) == List.filled(5, Fate.held_over)
}

fn fault_of(take span: Span) -> StoryFault? { Story { spans: [span] }.fault() }

test "a measurement that's out of range is named" {
  size = each(Int.min_value(), -1, max_measure + 1)
  expect fault_of(Span { ..narrow, columns: size }) == :bad_span
  expect fault_of(Span { ..narrow, text_width: size }) == :bad_span
  expect fault_of(Span { ..narrow, headline_rows: size }) == :bad_headline
  expect fault_of(Span { ..narrow, paragraph_lines: [1, size] }) == :bad_paragraph
  expect Story { ..plain, pictures: [Picture { columns: 1, rows: size }] }.fault() == :bad_picture
  expect Story { ..plain, pictures: [Picture { columns: size, rows: 1 }] }.fault() == :bad_picture
  expect Story { ..plain, optional_paragraphs: size }.fault() == :bad_optional_paragraphs
}

test "a story that contradicts itself is refused" {
  expect plain.fault() is none
  expect Story { spans: [] }.fault() == :no_spans
  expect fault_of(Span { ..narrow, paragraph_lines: [] }) == :no_paragraphs
  expect fault_of(Span { ..narrow, columns: 3, text_width: each(0, 2) }) == :bad_span
  expect Story { spans: [narrow, Span { ..narrow, paragraph_lines: [9] }] }.fault()
    == :spans_disagree
  expect Story { ..plain, needs_picture: true }.fault() == :no_pictures
  expect Story { ..plain, optional_paragraphs: 6 }.fault() == :bad_optional_paragraphs
  expect Story { ..plain, continue_after: 0 }.fault() == :bad_continue_after
}
