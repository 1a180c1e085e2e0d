// The three attendants, and what each makes of a phrase.
import ./jobs { letters_of, reached }
import ./visit { Visit }

// These are in the same order as a car's jobs. style.css gives each a color.
pub table Attendant | title: Str {
  mo                | "Mo"
  dot               | "Dot"
  gus               | "Gus"
}

pub fn Attendant.job(self, order: jobs.Order) -> Text {
  claim result == match self {
    :mo => order[0]
    :dot => order[1]
    :gus => order[2]
  }

  order[Int(self)]
}

// The letter that this attendant needs after these have been typed, or none if their job is done.
pub spec fn Attendant.need(self, order: jobs.Order, typed: [u8]) -> u8? {
  job = order[Int(self)]
  job.bytes.get(reached(job, 0, typed))
}

// Returns none once this attendant's job is done.
pub fn Attendant.next_letter(self, visit: Visit) -> u8? {
  claim result == @need(visit.car.order, visit.phrase.typed())

  job = @job(visit.car.order)
  job.bytes.get(visit.phrase.progress(job))
}

// A letter of a phrase, and the attendants that it advanced.
pub data Stitch { letter: u8, starts_word: Bool, takers: List<Attendant> }

// There's a stitch for each letter, which goes once to each attendant who needs that letter next.
pub spec fn is_weave_of(order: jobs.Order, letters: [u8], stitches: [Stitch]) -> Bool {
  stitches.size == letters.size and every at, stitch in stitches {
    stitch.letter == letters[at]
      and stitch.takers
        == Attendant.all.filter(who => who.need(order, letters[..at]) == letters[at])
  }
}

pub fn weave(order: jobs.Order, phrase: [Text]) -> List<Stitch> {
  claim is_weave_of(order, letters_of(phrase), result)

  var stitches = List<Stitch>(), progress: [Size; 3] = [0, 0, 0]
  for count, word in phrase {
    invariant is_weave_of(order, letters_of(phrase[..count]), stitches)

    for at, letter in word.bytes {
      invariant is_weave_of(order, letters_of(phrase[..count]) + word.bytes[..at], stitches)
      invariant every who, job in order {
        progress[who] == reached(job, 0, letters_of(phrase[..count]) + word.bytes[..at])
      }

      before = copy progress
      for who, job in order { progress[who] = jobs.advance(job, before[who], letter) }
      takers = Attendant.all.filter(attendant => progress[Int(attendant)] > before[Int(attendant)])
      stitches.push(Stitch { letter, starts_word: at == 0, takers })
    }
  }

  stitches
}

// Read along its thread, an attendant's beads are just the letters of their job that they've had.
// So a double letter has two beads, and a receipt's threads spell all three jobs.
pub proof fn beads_spell_the_job(
  order: jobs.Order,
  letters: [u8],
  stitches: [Stitch],
  who: Attendant,
) {
  require is_weave_of(order, letters, stitches)

  spec job = order[Int(who)]
  claim stitches.filter(stitch => stitch.takers.has(who)).map(stitch => stitch.letter)
    == job.bytes[..reached(job, 0, letters)]

  if letters.size > 0 {
    beads_spell_the_job(order, letters[..letters.size - 1], stitches[..letters.size - 1], who)
  }
}
