// Turns one log's samples into the kind of record that the run asked for.
import ./arm { Arm }
import ./events { Event, Scanner }
import ./record { Mode, Record }
import ./samples { Sample }
import ./stays { Merge, Stay, Tracker }

// What to look for in each log. `merge` only matters to stays.
pub data Search { arm: Arm, mode: Mode, merge: Merge }

pub type Finder = events(Scanner) | stays(Tracker)
pub type Found = events(List<Event>) | stays(List<Stay>)

// The records borrow what was found, since copying each event slows a busy log down.
pub fn Found.records(self) -> List<Record> {
  claim match self {
    :events(events) => result.size == events.size
      and every at, event in events { result[at] is :event(same) and identical(same, event) }
    :stays(stays) => result.size == stays.size
      and every at, stay in stays { result[at] is :stay(same) and identical(same, stay) }
  }

  match self {
    :events(events) => events.map(event => Record.event(event))
    :stays(stays) => stays.map(stay => Record.stay(stay))
  }
}

pub fn Finder.new(search: Search, first: Sample) -> Finder {
  claim match result {
    :events(scanner) => search.mode is :events
      and last Scanner.new(search.arm, first) returned made
      and identical(scanner, made)
    :stays(tracker) => search.mode is :stays
      and last Tracker.new(search.arm, search.merge, first) returned made
      and identical(tracker, made)
  }

  match search.mode {
    :events => :events(Scanner.new(search.arm, first))
    :stays => :stays(Tracker.new(search.arm, search.merge, first))
  }
}

// Moves on to the next sample, and returns the records that are ready to print.
pub fn Finder.advance(edit self, next: Sample) -> Found {
  claim if old self is :events(_) {
    Scanner.advance(next: next) called
  } else {
    Tracker.advance(next: next) called
  }

  claim (self is :events(_)) == (old self is :events(_))
  claim Scanner.advance.calls.size + Tracker.advance.calls.size == 1
  claim Scanner.new never called and Tracker.new never called
  claim every Scanner.advance(_, _) returned found { identical(result, :events(found)) }

  claim every Tracker.advance(_, _) returned found { identical(result, :stays(found)) }

  match edit self {
    :events(scanner) => :events(scanner.advance(next))
    :stays(tracker) => :stays(tracker.advance(next))
  }
}

// Returns the records that are left at the end of the log.
pub fn Finder.finish(self) -> Found {
  claim if self is :stays(_) { Tracker.finish called } else { result is :events([]) }
  claim every Tracker.finish(_) returned left { identical(result, :stays(left)) }

  match self {
    :events(_) => :events([])
    :stays(tracker) => :stays(tracker.finish())
  }
}
