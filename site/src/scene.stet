// The picture of the station.
import ./backdrop
import ./car_art { CarArt }
import ./cars
import ./crew { Attendant }
import ./crew_art { AttendantArt }
import ./shift { Shift, room_in_line }

pub view Scene(shift: Shift) {
  <div class="scene" class.dusk={shift.mode == :rush} class.coached={shift.visit.coaching != :off}>
    <svg
      viewBox="0 0 1400 380"
      preserveAspectRatio="xMidYMax meet"
      role="img"
      aria-label={describe(shift)}
    >
      <backdrop.Desert/>
      <backdrop.Office is_open={shift.stage != :over}/>
      <backdrop.LineSign shift={shift}/>
      if shift.mode == :rush { <backdrop.ClockSign seconds={shift.seconds_to_arrival()}/> }
      <backdrop.Canopy/>
      <Spaces shift={shift}/>
      <Traffic shift={shift} key={(shift.mode, shift.number)}/>
      for attendant in Attendant.all { <AttendantArt attendant={attendant} shift={shift}/> }
    </svg>
  </div>
}

fn describe(shift: Shift) -> Text {
  line = "{shift.line.with_noun("car", "cars")} in line"
  if shift.has_paid() { return "The station, with {line}" }
  car = shift.visit.car
  "A {car.look.model.name} at the pump wants {car.order.join(", ")}, with {line}"
}

// Space 1 is at the front of the line.
fn space_x(space: Int) -> Int { 752 + space * 116 }

// The spaces that the phrase is about to fill light up.
view Spaces(shift: Shift) {
  for space in 1..=room_in_line {
    <rect
      class="space"
      class.at-stake={shift.line < space <= shift.line + shift.cars_at_stake()}
      x={space_x(space) - 52}
      y="317"
      width="104"
      height="7"
      rx="3.5"
    />
  }
}

// Each car keeps its own element from the street to the pump, so that it glides between its spots.
view Traffic(shift: Shift) {
  live front = shift.visit.car.place

  for place in reverse @front..=@front + shift.line {
    behind = place - @front
    <g
      class="spot"
      class.at-pump={behind == 0 and not shift.has_paid()}
      class.waiting={behind > 0}
      style.translate="{spot_x(behind, shift.has_paid())}px {if behind == 0 { 350 } else { 310 }}px"
    >
      <g class="arriving"><CarArt look={cars.look_at(shift.number, place)}/></g>
    </g>
  }
}

fn spot_x(behind: Int, has_paid: Bool) -> Int {
  if behind > 0 { space_x(behind) } else if has_paid { -1400 } else { 560 }
}
