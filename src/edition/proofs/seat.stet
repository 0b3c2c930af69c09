// What the proofs know of a Seeker.
part of seat

spec fn Seeker.has_own_ways(self) -> Bool {
  own = @survey.book.ways.get(@survey.story) else return false
  every way in @ways { own.has(way) }
}

// It tries every way and asks for no more than any run has, and every block is a better story's.
spec fn Seeker.takes_any_run(self) -> Bool {
  comes_last(@survey.book, @survey.laid, @survey.story)
    and @least == (Least {})
    and @ways == @survey.book.ways[@survey.story]
}

// A way is given up only if its jump can't land after this page.
spec fn Seeker.has_reach(self, page: Int) -> Bool {
  @reach.size == @ways.size and every at, way in @ways {
    if @reach[at] is :cannot_land {
      way.jump_after is not none and not can_land(@survey.book, @survey.laid, way, page)
    }
  }
}

// What `start_row` guarantees of its answer.
spec fn is_top_row(survey: Survey, page: Int, row: Int) -> Bool {
  Survey { book, laid, story, .. } = survey
  others = laid.get(page) else return false
  (if is_led_by_first(others, story) { row == others[0].row })
    and if comes_last(book, laid, story) and others.size == 0 {
      row >= 0 and not can_start(book, laid, story, page, row)
    }
}

spec fn has_no_run_by(survey: Survey, way: Way, page: Int, top_row: Int) -> Bool {
  others = survey.laid.get(page) else return false
  not can_take(survey.book, survey.laid, way, page, limit_on(others, top_row))
}

// If the story may start on this page, the run is its own and starts there. It may join the blocks
// on each of its pages, and is as high as it can be on one that it leads.
spec fn is_run_from(survey: Survey, page: Int, run: Run) -> Bool {
  Survey { book, laid, story, .. } = survey
  if book.stories.get(story) is some(own) and (own.start_page else page) == page {
    run.story() == story
      and run.start.page == page
      and tells_its_story(book, run)
      and run.last().page < laid.size
      and may_join_page(book, laid[page], run.start)
      and (if run.rest is some(rest) { may_join_page(book, laid[rest.page], rest) })
      and if comes_last(book, laid, story) { is_as_high(book, laid, run) }
  }
}
