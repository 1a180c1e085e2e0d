// How to play.
import widgets/dialog
import ./dictionary
import ./jobs { Order }
import ./shift { room_in_line }
import ./visit { cents_for_coach, cents_per_hint }
import ./weave { Weave }

// No car asks for this, so the example gives nothing away.
const example_order: Order = ["tune", "air", "water"]
const example_phrase: List<Text> = ["waif", "tuner"]

pub view Help(on.close) {
  <dialog.Dialog class="help" aria-labelledby="help-title" on.close={on.close()}>
    <h2 id="help-title" tabindex="-1" autofocus>"How to play"</h2>
    <p>
      "Mo, Dot and Gus each need the letters of one job, in order. Every letter that you type goes "
      "to all who need it next, but you have to type real words."
    </p>
    <figure>
      <Weave order={example_order} phrase={example_phrase} room={weave.width_of(example_phrase)}/>
      <figcaption>
        "TUNE, AIR and WATER have 12 letters, but WAIF TUNER serves them in 9."
      </figcaption>
    </figure>
    <ul>
      <li>
        <b>"Keep it short. "</b>
        "The shortest phrase earns a $1 tip. One letter over is forgiven, and each one after that "
        "brings another car. The line has room for {room_in_line}, and one more ends the shift."
      </li>
      <li>
        <b>"Try things. "</b>
        "Only the phrase that you ring up counts. It needn't make sense, and spaces are free. "
        "A hint costs {cents_per_hint}¢ of the tip."
      </li>
      <li>
        <b>"Ask the coach. "</b>
        "For {cents_for_coach}¢ of the tip, it says how short your phrase can still turn out, and marks "
        "the letters that rule out a tie with the shortest. Show me then names each key, for the "
        "whole tip. A coached car isn't counted as perfect. Any long phrase's receipt says where it "
        "went off track, for free."
      </li>
      <li>
        <b>"Pick your pace. "</b>
        "A day shift is eight cars with no clock. In rush hour the clock brings cars too, ever faster."
      </li>
      <li>
        <b>"Stick to the list. "</b>
        "It has {dictionary.words.size.with_commas()} words of up to {dictionary.longest_word} letters. "
        "Keys that lead to no word go dim."
      </li>
    </ul>
    <p class="key-guide">
      <span><kbd>"Space"</kbd>" ends a word"</span>
      <span><kbd>"Enter"</kbd>" rings up"</span>
      <span><kbd>"Esc"</kbd>" starts over"</span>
    </p>
    <button class="primary" on.click={on.close()}>"Back to work"</button>
  </dialog.Dialog>
}
