// How typing moves the attendants along. An attendant's progress is how many letters of their job
// they have had.

pub const longest_job = 9

pub type Job = Text where it.size <= longest_job

// One job for each of the three attendants.
pub type Order = [Job; 3]

// Returns an attendant's progress after one keystroke.
pub fn advance(job: [u8], done: Size, letter: u8) -> Size {
  claim done <= result <= done + 1
  claim (result == done + 1) == (job.get(done) == letter)

  if done < job.size and job[done] == letter { done + 1 } else { done }
}

// Returns an attendant's progress after all of these letters.
pub fn advance_through(job: [u8], done: Size, letters: [u8]) -> Size {
  claim result == reached(job, done, letters)

  var progress = done
  for letter in letters { progress = advance(job, progress, letter) }

  progress
}

pub spec fn reached(job: [u8], done: Int, letters: [u8]) -> Int {
  claim done <= result <= max(done, job.size)

  last = letters.last() else return done
  before = reached(job, done, letters[..letters.size - 1])
  if job.get(before) == last { before + 1 } else { before }
}

// This is what it means to spell a job: crossing out some of the letters leaves just the job. It
// says nothing about attendants, so it's a check on how they advance.
pub spec fn spells(letters: [u8], job: [u8]) -> Bool {
  wanted = job.last() else return true
  last = letters.last() else return false
  earlier = letters[..letters.size - 1]
  spells(earlier, job) or (last == wanted and spells(earlier, job[..job.size - 1]))
}

// An attendant has had just as much of their job as the letters spell. So taking each letter at the
// first chance never costs the player anything.
pub proof fn progress_is_what_is_spelled(job: [u8], letters: [u8], count: Int) {
  require 0 <= count <= job.size
  claim spells(letters, job[..count]) == (reached(job, 0, letters) >= count)

  if count > 0 and letters.size > 0 {
    progress_is_what_is_spelled(job, letters[..letters.size - 1], count)
    progress_is_what_is_spelled(job, letters[..letters.size - 1], count - 1)
  }
}

// Progress carries over from one word to the next.
pub proof fn progress_carries_over(job: [u8], done: Int, first: [u8], second: [u8]) {
  claim reached(job, done, first + second) == reached(job, reached(job, done, first), second)

  if second.size > 0 {
    progress_carries_over(job, done, first, second[..second.size - 1])
  }
}

pub spec fn letters_of(phrase: [Text]) -> [u8] { phrase.flat_map(word => word.bytes) }

// Spaces are free, so a phrase is measured by its letters alone.
pub spec fn length_of(phrase: [Text]) -> Int { phrase.sum(word => word.size) }

pub proof fn length_counts_letters(phrase: [Text]) {
  claim length_of(phrase) == letters_of(phrase).size

  if phrase.size > 0 { length_counts_letters(phrase[..phrase.size - 1]) }
}

// The rule of the game: every word is in the list, and together they spell all three jobs.
pub spec fn serves(phrase: [Text], order: Order, list: [Text]) -> Bool {
  (every word in phrase { list.has(word) })
    and (every job in order { spells(letters_of(phrase), job) })
}

pub spec fn is_shortest(phrase: [Text], order: Order, list: [Text]) -> Bool {
  serves(phrase, order, list) and every rival: List<Text> {
    if serves(rival, order, list) { length_of(phrase) <= length_of(rival) }
  }
}

// Whether typing on can make this phrase from some finished words and the start of another.
pub spec fn continues(phrase: [Text], finished: [Text], current: [u8]) -> Bool {
  phrase.size >= finished.size
    and phrase[..finished.size] == finished
    and (current.is_empty()
      or (phrase.size > finished.size and phrase[finished.size].bytes.starts_with(current)))
}

pub fn letter_count(phrase: [Text]) -> Int {
  claim result == length_of(phrase)

  phrase.sum(word => word.size)
}
