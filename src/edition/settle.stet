// Builds an edition that keeps the rules.
import ./book { Book }
import ./run { Run }
import ./seat { best_run }

// Gives each story the best run that the more important ones have left.
pub fn seat_by_rank(book: Book) -> List<Run> {
  var seated = List<Run>()
  for story in 0..book.stories.size {
    if best_run(book, seated, story) is some(run) { seated.push(run) }
  }

  seated
}
