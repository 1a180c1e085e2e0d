// The logbook as it's saved. All that's there only for the sake of earlier pages is in this file.
// A save that can't be read loses the player's bests, so no name or default here may change.
import json { Json }
import ./cars { Mode, ShiftNumber }
import ./day_log { DayLog }
import ./logbook { Logbook }
import ./visit { Coaching, HintCount }

// One car that was rung up. Saves from before there was a coach have no `coaching`.
pub data Entry { phrase: Text, hints: HintCount, coaching: Coaching = :off }
pub Entry is Json

// Each field has a default, since earlier pages saved fewer of them.
pub data SavedLogbook {
  // These five are the player's own day. The first page kept only that one, and so didn't nest it.
  day_number: ShiftNumber = 1,
  day_repeats: Size = 0,
  day_entries: List<Entry> = [],
  day_hints: HintCount = 0,
  day_coaching: Coaching = :off,
  best_day_cents: Size = 0,
  rush_number: ShiftNumber = 1,
  best_rush_cents: Size = 0,
  // This is written just as DayLog declares it.
  linked_day: DayLog? = none,
  // These are the spoiled shifts. When this was named, only a link could spoil one.
  seen_by_link: List<(Mode, ShiftNumber)> = [],
}

pub SavedLogbook is Json

pub fn to_saved(logbook: Logbook) -> SavedLogbook {
  // Nothing is lost or swapped on the way there and back.
  claim from_saved(result) == logbook

  SavedLogbook {
    day_number: logbook.own_day.number,
    day_repeats: logbook.own_day.repeats,
    day_entries: logbook.own_day.entries,
    day_hints: logbook.own_day.hints,
    day_coaching: logbook.own_day.coaching,
    best_day_cents: logbook.best_day_cents,
    rush_number: logbook.rush_number,
    best_rush_cents: logbook.best_rush_cents,
    linked_day: logbook.linked_day,
    seen_by_link: logbook.spoiled,
  }
}

pub fn from_saved(saved: SavedLogbook) -> Logbook {
  Logbook {
    own_day: DayLog {
      number: saved.day_number,
      repeats: saved.day_repeats,
      entries: saved.day_entries,
      hints: saved.day_hints,
      coaching: saved.day_coaching,
    },
    best_day_cents: saved.best_day_cents,
    rush_number: saved.rush_number,
    best_rush_cents: saved.best_rush_cents,
    linked_day: saved.linked_day,
    spoiled: saved.seen_by_link,
  }
}
