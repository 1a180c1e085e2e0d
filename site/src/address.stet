// How the page's address names a shift.
import router
import ./cars { Mode, ShiftNumber }
import ./shift { Shift }

// The shift that the page's address names, as in "?day=12" or "?rush=3".
pub fn linked_shift() -> (Mode, ShiftNumber)? {
  for mode in Mode.all {
    number = router.query(mode.name)?.to_int() else continue
    return (mode, try ShiftNumber.of(number))
  }

  none
}

pub fn link_to(shift: Shift) -> Href {
  match shift.mode {
    :day => "?day={shift.number}"
    :rush => "?rush={shift.number}"
  }
}
