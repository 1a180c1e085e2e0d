// What the player sees after ringing up a car: its receipt, and what that did to the line.
import ./jobs { Order, letter_count }
import ./shift { Shift, cars_drawn_by }
import ./station
import ./visit { Receipt }
import ./weave { Weave }
import ./wording

pub view Checkout(shift: Shift) {
  receipt = shift.receipt_showing() else return

  <section class="checkout" aria-label="Receipt">
    <Paper receipt={receipt} lesson={wording.lesson(shift.visit)}/>
    <div class="outcome">
      <div id="outcome">
        <h2>{praise(receipt.spare_letters(), receipt.is_coached())}</h2>
        <p>{comparison(receipt)} " " {effect_on_line(shift, receipt)}</p>
      </div>
      <button class="primary" autofocus aria-describedby="outcome" on.click={station.move_on()}>
        if shift.is_ending() { "Close up" } else { "Next car" }
      </button>
    </div>
  </section>
}

table praise(spare_letters: Int, is_coached: Bool) -> Str {
  0 | false => "Perfect service!"
  0 | true  => "Well coached!"
  1 | _     => "Nicely done!"
  2 | _     => "Not bad."
  _ | _     => "The long way around."
}

fn comparison(receipt: Receipt) -> Text {
  spare = receipt.spare_letters()
  if spare == 0 {
    "No phrase is shorter."
  } else {
    "You used {wording.letters(spare)} more than the shortest phrase."
  }
}

fn effect_on_line(shift: Shift, receipt: Receipt) -> Text {
  joined = cars_drawn_by(receipt.spare_letters())
  if joined == 0 { return "Nobody joined the line for that." }
  ending = if shift.is_gridlocked() { ", and now it blocks the street" } else { "" }
  "{wording.more_cars(joined)} joined the line{ending}."
}

view Paper(receipt: Receipt, lesson: Text?) {
  live room = max(weave.width_of(receipt.phrase), weave.width_of(receipt.benchmark))

  <article class="paper">
    <p class="entry heading">
      <span>"No. {receipt.car.place + 1} {receipt.car.look.model.title}"</span>
      <span>{receipt.car.order.join(", ")}</span>
    </p>
    <Entry title="Yours" phrase={receipt.phrase} order={receipt.car.order} room={@room}/>
    <Entry title="Shortest" phrase={receipt.benchmark} order={receipt.car.order} room={@room}/>
    if lesson is some(words) { <p class="lesson">{words}</p> }
    <p class="entry total" class.coached={receipt.is_coached()}>
      <span>{tip_label(receipt)}</span><span>{wording.dollars(receipt.tip_cents())}</span>
    </p>
  </article>
}

fn tip_label(receipt: Receipt) -> Text {
  var costs = List<Text>()
  if receipt.hints > 0 { costs.push(receipt.hints.with_noun("hint", "hints")) }
  if receipt.is_coached() {
    costs.push("{wording.price(receipt.coach_cents())} for the coach")
  }

  if costs.is_empty() { "Tip" } else { "Tip, less {costs.join(" and ")}" }
}

view Entry(title: Str, phrase: List<Text>, order: Order, room: Int) {
  <div class="phrase">
    <p class="entry"><span>{title}</span><span>{wording.letters(letter_count(phrase))}</span></p>
    <Weave order={order} phrase={phrase} room={room}/>
  </div>
}
