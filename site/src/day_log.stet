// What's noted of a day shift: the phrases that were rung up, and the help that was bought.
import json { Json }
import ./cars { ShiftNumber }
import ./save_format { Entry }
import ./visit { Coaching, HintCount }

// How far one try at a day shift has got. The hints and the coaching are for the car after the last
// entry.
pub data DayLog {
  number: ShiftNumber,
  repeats: Size = 0,
  entries: List<Entry> = [],
  hints: HintCount = 0,
  coaching: Coaching = :off,
}

pub DayLog is Json

// Whether this is the same try as the other, with every car, hint and step of coaching that the
// other has.
pub fn DayLog.covers(self, other: DayLog) -> Bool {
  (@number, @repeats) == (other.number, other.repeats)
    and @entries.starts_with(other.entries)
    and (@entries.get(other.entries.size)?.hints else @hints) >= other.hints
    and Int(@entries.get(other.entries.size)?.coaching else @coaching) >= Int(other.coaching)
}

// This is the same idea as `covers`, said separately as a check on it.
pub spec fn is_all_in(before: DayLog, after: DayLog) -> Bool {
  after.number == before.number
    and after.repeats == before.repeats
    and after.entries.size >= before.entries.size
    and (every place, entry in before.entries { after.entries[place] == entry })
    and if after.entries.size == before.entries.size {
      after.hints >= before.hints and keeps(before.coaching, after.coaching)
    } else {
      after.entries[before.entries.size].hints >= before.hints
        and keeps(before.coaching, after.entries[before.entries.size].coaching)
    }
}

spec fn keeps(before: Coaching, after: Coaching) -> Bool {
  before == :off or after == before or after == :show_me
}
