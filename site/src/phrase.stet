// What the player has typed for the car at the pump. It only ever changes at its end, since a
// letter that was put in the middle could move an attendant several letters at once.
import ./dictionary { begins_word, is_word }
import ./jobs { continues, letters_of, reached, spells }

// This is as many letters as the counter can show, and more than any order needs.
pub const most_letters = 24

pub type Letter = Ascii where 'a' <= it <= 'z'
pub type Key = letter(Letter) | space | backspace | clear

// The keys that type this text, in which anything but a lower-case letter counts as a space.
pub fn keys_for(text: Str) -> List<Key> {
  text.bytes.map(byte => if Letter.of(byte) is some(letter) { :letter(letter) } else { :space })
}

// Why a key did nothing, with the letters that begin no word, or aren't one.
pub type Refusal = dead_end(refused: Text) | not_a_word(refused: Text) | too_long

pub type Phrase { pub readonly finished: List<Text> = [], pub readonly current: Text = "" }
  claim every word in @finished { dictionary.words.has(word) }
  claim @typed().size <= most_letters
  claim every byte in @typed() { byte is 'a'..='z' }

pub fn Phrase.new() -> Phrase { Phrase {} }

// The last of these may not be a whole word yet.
pub spec fn Phrase.typed_words(self) -> [Text] {
  claim letters_of(result) == @typed()

  if @current.is_empty() { @finished } else { @finished + [@current] }
}

pub spec fn Phrase.typed(self) -> [u8] { letters_of(@finished) + @current.bytes }

pub fn Phrase.is_empty(self) -> Bool { @finished.is_empty() and @current.is_empty() }

// Whether typing only more letters and spaces, or none, makes this phrase from that start.
pub spec fn Phrase.begins_with(self, start: Phrase) -> Bool {
  start.finished.size <= @finished.size
    and continues(@finished + [@current], start.finished, start.current)
}

pub fn Phrase.words(self) -> List<Text> {
  claim result == @typed_words()

  if @current.is_empty() { @finished } else { @finished + [@current] }
}

pub fn Phrase.letters(self) -> List<u8> {
  claim result == @typed()

  @finished.flat_map(word => word.bytes.list()) + @current.bytes.list()
}

// The keys that would type this phrase again, with any space at its end.
pub fn Phrase.keys(self) -> List<Key> { keys_for((@finished + [@current]).join(" ")) }

pub fn Phrase.progress(self, job: Str) -> Size {
  claim result == reached(job, 0, @typed())

  jobs.advance_through(job, 0, @letters())
}

pub fn Phrase.completes(self, job: Str) -> Bool {
  claim result == spells(@typed(), job)

  proof jobs.progress_is_what_is_spelled(job, @typed(), job.size)
  @progress(job) == job.size
}

pub fn Phrase.ends_in_a_word(self) -> Bool {
  claim result == every word in @typed_words() { dictionary.words.has(word) }

  @current.is_empty() or is_word(@current)
}

// A letter is refused only if no listed word goes on that way, or the phrase is full. A space is
// refused only in the middle of a word. The limit is written out, as a check on `most_letters`.
pub spec fn Phrase.accepts(self, key: Key) -> Bool {
  match key {
    :letter(letter) => {
      @typed().size < 24
        and any word in dictionary.words { word.bytes.starts_with(@current.bytes + [letter]) }
    }
    :space => @current.is_empty() or dictionary.words.has(@current)
    :backspace | :clear => true
  }
}

pub fn Phrase.accepted_letters(self) -> Set<u8> {
  claim every letter: Letter { result.has(letter) == @accepts(:letter(letter)) }

  if @is_full() { Set() } else { dictionary.letters_after(@current) }
}

fn Phrase.is_full(self) -> Bool { @letters().size >= most_letters }

// Whether this is just what an accepted key should make of the phrase before it.
pub spec fn Phrase.follows(self, before: Phrase, key: Key) -> Bool {
  match key {
    :letter(letter) => {
      @finished == before.finished and @current.bytes == before.current.bytes + [letter]
    }
    :space => @finished == before.typed_words() and @current.is_empty()
    :backspace if not before.current.is_empty() => {
      @finished == before.finished
        and before.current.starts_with(@current)
        and @current.size == before.current.size - 1
    }
    :backspace if not before.finished.is_empty() => @finished + [@current] == before.finished
    :backspace | :clear => @finished.is_empty() and @current.is_empty()
  }
}

// Returns the reason if the key is refused.
pub fn Phrase.press(edit self, key: Key) -> Refusal? {
  claim (result is none) == (old self).accepts(key)
  claim if result is none { @follows(old self, key) } else { identical(self, old self) }

  // One keystroke advances each attendant by at most one letter.
  claim every job: Text {
    reached(job, 0, @typed()) <= reached(job, 0, old @typed()) + 1
  }

  // A letter that's accepted advances everyone who needs it next, and nobody else.
  claim if key is :letter(letter) and result is none {
    every job: Text {
      spec before = reached(job, 0, old @typed())
      reached(job, 0, @typed()) == before + (if job.bytes.get(before) == letter { 1 } else { 0 })
    }
  }

  match key {
    :letter(letter) => return @add_letter(letter)
    :space => return @end_word()
    :backspace => @erase()
    :clear => self = Phrase {}
  }

  none
}

fn Phrase.add_letter(edit self, letter: Letter) -> Refusal? {
  claim if result is none { @typed() == old @typed() + [letter] } else { identical(self, old self) }

  if @is_full() { return :too_long }
  var longer = copy @current
  longer.push(letter)
  if not begins_word(longer) { return :dead_end(longer) }
  @current = longer
  none
}

fn Phrase.end_word(edit self) -> Refusal? {
  claim @typed() == old @typed()

  if not @ends_in_a_word() { return :not_a_word(@current) }
  @finished = @words()
  @current = ""
  none
}

// Takes back the last letter, or the space after the last word.
fn Phrase.erase(edit self) {
  claim (old @typed()).starts_with(@typed())

  if @current.is_empty() { @current = @finished.pop() else "" } else { _ = @current.pop() }
}
