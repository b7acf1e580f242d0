// Picks a rule for each stretch of a run, which is a series of readings with no break in it.
import ./readings { Reading }
import ./stretch { Stretch }

// Returns the stretch between each reading of a run and the next.
pub fn fit_run(run: [Reading]) -> List<Stretch> {
  require run.size > 0

  List.filled_by(run.size - 1, at => Stretch { start: run[at], end: run[at + 1] })
}
