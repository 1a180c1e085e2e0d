// The counter, where the player sees the three jobs and types a phrase for them.
import ./coach { Guidance }
import ./crew { Attendant, Stitch }
import ./jobs
import ./phrase { Phrase }
import ./shift { cars_drawn_by }
import ./station
import ./visit { Visit }
import ./wording

pub view Counter() {
  live visit = station.shift.visit

  <section class="counter" class.coached={@visit.coaching != :off} aria-label="The car at the pump">
    <ul class="jobs">
      for attendant in Attendant.all { <JobCard attendant={attendant} visit={@visit}/> }
    </ul>
    <Tray visit={@visit}/>
    <div>
      <p
        class="advice"
        role="status"
        class.complaint={station.complaint is not none}
        class.warning={@visit.can_leave() and station.shift.is_street_at_stake()}
        class.ready={@visit.can_leave() and station.shift.cars_at_stake() == 0}
      >
        {station.complaint else wording.advice(station.shift)}
      </p>
      <div aria-live="polite" aria-atomic="true">
        if station.guidance is some(guidance) { <Coach guidance={guidance} typed={@visit.phrase}/> }
      </div>
    </div>
  </section>
}

// The coach is a pair of road signs: how far there is to go, and which way.
view Coach(guidance: Guidance, typed: Phrase) {
  <p class="coach">
    <span class="from-here">{wording.from_here(guidance)}</span>
    <span
      class="direction"
      class.detour={guidance.on_track != typed}
      class.named={guidance.move is not none}
    >
      {wording.direction(guidance, typed)}
    </span>
  </p>
}

view JobCard(attendant: Attendant, visit: Visit) {
  live job = attendant.job(visit.car.order)
  live done = visit.phrase.progress(@job)

  <li class="job crew-{attendant.name}" class.finished={@done == @job.size}>
    <span class="patch">{attendant.title}</span>
    <span class="tiles" role="img" aria-label="{@job}, {@done} of {@job.size} letters done">
      for i, letter in @job.bytes key i {
        <span class="tile" class.done={i < @done} class.next={i == @done}>
          {wording.capital(letter)}
        </span>
      }
    </span>
  </li>
}

// The phrase so far, and then an empty slot for each letter that the line will still wait for.
view Tray(visit: Visit) {
  live stitches = crew.weave(visit.car.order, visit.phrase.words())
  live shortest = jobs.letter_count(visit.first_shortest)
  live is_between_words = visit.phrase.current.is_empty()
  live on_track = station.guidance?.on_track.letters().size else @stitches.size

  <div class="tray">
    <p class="tally"><b>{@stitches.size}</b>" typed"</p>
    <div class="slots" role="img" aria-label="Your phrase: {visit.phrase.words().join(" ")}">
      for i, stitch in @stitches key i {
        <Letter stitch={stitch} spare={i + 1 - @shortest} is_astray={i >= @on_track}/>
      }
      <span class="caret" class.apart={@is_between_words and not @stitches.is_empty()}></span>
      for i in @stitches.size..=@shortest {
        <span class="slot" class.spare={i == @shortest}></span>
      }
    </div>
    <p class="tally"><b>{@shortest}</b>" shortest"</p>
    <p class="hint" aria-live="polite">
      if visit.hint() is some(hint) { <span>{hint.upper_ascii()}</span> }
    </p>
  </div>
}

view Letter(stitch: Stitch, spare: Int, is_astray: Bool) {
  <span
    class="slot typed"
    class.starts-word={stitch.starts_word}
    class.spare={spare > 0}
    class.costly={cars_drawn_by(spare) > 0}
    class.astray={is_astray}
  >
    <span class="glyph">{wording.capital(stitch.letter)}</span>
    <span class="pips">
      for taker in stitch.takers { <i class="crew-{taker.name}"></i> }
    </span>
  </span>
}
