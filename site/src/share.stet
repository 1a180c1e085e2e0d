// A result to send to a friend, with a link that deals them the same cars.
import browser
import icons { Icon }
import widgets/toasts
import ./address
import ./shift { Shift }
import ./wording

pub view ShareButton(shift: Shift, ...button) {
  <button ... on.click={await copy_result(shift)}>
    <Icon name={icons.share_2}/>"Challenge a friend"
  </button>
}

fn copy_result(shift: Shift) {
  page = "{window.location.origin}{window.location.pathname}"
  if await Clipboard.write("{result_of(shift)}\n{page}{address.link_to(shift)}") {
    toasts.show("Copied your result, with a link to the same cars.", kind: :success)
  } else {
    toasts.show("This browser wouldn't copy your result.", kind: :error)
  }
}

// This has a square for each car, and gives away no phrase.
fn result_of(shift: Shift) -> Text {
  squares = shift.receipts
    .map(receipt => copy square(receipt.spare_letters(), receipt.is_coached()))
    .join("")
  ending = if shift.is_gridlocked() { "🚧" } else { "🏁" }
  "Full Service Typing: {shift.mode.title} {shift.number}\n"
    + "{squares}{ending} {wording.dollars(shift.tip_cents())} in tips"
}

table square(spare_letters: Int, is_coached: Bool) -> Str {
  _ | true => "⬜"
  0 | _    => "🟩"
  1 | _    => "🟨"
  2 | _    => "🟧"
  _ | _    => "🟥"
}
