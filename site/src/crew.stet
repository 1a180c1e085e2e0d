// The three attendants, and what each makes of a phrase.
import ./jobs
import ./visit { Visit }

// These are in the same order as a car's jobs. style.css gives each a color.
pub table Attendant | title: Str {
  mo                | "Mo"
  dot               | "Dot"
  gus               | "Gus"
}

pub fn Attendant.job(self, order: jobs.Order) -> Text { order[Int(self)] }

// Returns none once this attendant's job is done.
pub fn Attendant.next_letter(self, visit: Visit) -> u8? {
  job = @job(visit.car.order)
  job.bytes.get(visit.phrase.progress(job))
}

// A letter of a phrase, and the attendants that it advanced.
pub data Stitch { letter: u8, starts_word: Bool, takers: List<Attendant> }

pub fn weave(order: jobs.Order, phrase: [Text]) -> List<Stitch> {
  var stitches = List<Stitch>(), progress: [Size; 3] = [0, 0, 0]
  for word in phrase {
    for at, letter in word.bytes {
      before = copy progress
      for who, job in order { progress[who] = jobs.advance(job, before[who], letter) }
      takers = Attendant.all.filter(attendant => progress[Int(attendant)] > before[Int(attendant)])
      stitches.push(Stitch { letter, starts_word: at == 0, takers })
    }
  }

  stitches
}
