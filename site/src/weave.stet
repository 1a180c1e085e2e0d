// A drawing of how a phrase serves a car. Each attendant has a thread under the phrase, with a bead
// wherever they take a letter.
import ./crew { Attendant }
import ./jobs { Order }
import ./wording

const letter_width = 22
const space_width = 20
const thread_gap = 21

pub fn width_of(phrase: [Text]) -> Int {
  jobs.letter_count(phrase) * letter_width + (phrase.size - 1) * space_width
}

// Weaves that are given the same `room` are drawn to the same scale.
pub view Weave(order: Order, phrase: List<Text>, room: Int) {
  live stitches = crew.weave(order, phrase)

  <svg class="weave" viewBox="0 0 {max(room, 340)} 88" role="img" aria-label={phrase.join(" ")}>
    for attendant in Attendant.all {
      <path
        class="thread crew-{attendant.name}"
        d="M2 {thread_y(attendant)}H{width_of(phrase) - 2}"
      />
    }
    for i, stitch in @stitches key i {
      spaces = @stitches[..i + 1].count(earlier => earlier.starts_word) - 1
      <g
        class="stitch"
        transform="translate({i * letter_width + spaces * space_width + letter_width / 2} 0)"
      >
        <text class="letter" class.idle={stitch.takers.is_empty()} y="18">
          {wording.capital(stitch.letter)}
        </text>
        for taker in stitch.takers {
          <g class="bead crew-{taker.name}" transform="translate(0 {thread_y(taker)})">
            <circle r="9.5"/>
            <text y="4">{wording.capital(stitch.letter)}</text>
          </g>
        }
      </g>
    }
  </svg>
}

fn thread_y(attendant: Attendant) -> Int { 35 + Int(attendant) * thread_gap }
