// Turns one log's samples into the kind of record that the run asked for.
import ./arm { Arm }
import ./events { Sample, Scanner }
import ./record { Mode, Record }
import ./stays { Merge, Tracker }

// What to look for in each log. `merge` only matters to stays.
pub data Search { arm: Arm, mode: Mode, merge: Merge }

pub type Finder = events(Scanner) | stays(Tracker)

pub fn Finder.new(search: Search, first: Sample) -> Finder {
  claim match result {
    :events(scanner) => search.mode is :events
      and last Scanner.new(search.arm, first) returned made
      and identical(scanner, made)
    :stays(tracker) => search.mode is :stays
      and last Tracker.new(search.arm, search.merge, first) returned made
      and identical(tracker, made)
  }

  match search.mode {
    :events => :events(Scanner.new(search.arm, first))
    :stays => :stays(Tracker.new(search.arm, search.merge, first))
  }
}

// Moves on to the next sample, and returns the records that it settles.
pub fn Finder.advance(edit self, next: Sample) -> List<Record> {
  claim if old self is :events(_) {
    Scanner.advance(next: next) called
  } else {
    Tracker.advance(next: next) called
  }

  claim (self is :events(_)) == (old self is :events(_))
  claim Scanner.advance.calls.size + Tracker.advance.calls.size == 1
  claim Scanner.new never called and Tracker.new never called
  claim every Scanner.advance(_, _) returned found {
    identical(result, found.map(event => Record.event(event)))
  }

  claim every Tracker.advance(_, _) returned found {
    identical(result, found.map(stay => Record.stay(stay)))
  }

  match edit self {
    :events(scanner) => scanner.advance(next).map(event => Record.event(event))
    :stays(tracker) => tracker.advance(next).map(stay => Record.stay(stay))
  }
}

// Returns the records that only the end of the log settles.
pub fn Finder.finish(self) -> List<Record> {
  claim if self is :stays(_) { Tracker.finish called } else { result.size == 0 }
  claim every Tracker.finish(_) returned left {
    identical(result, left.map(stay => Record.stay(stay)))
  }

  match self {
    :events(_) => []
    :stays(tracker) => tracker.finish().map(stay => Record.stay(stay))
  }
}
