// The whole street in a strip, which marks the doors and is thick wherever straw fell. Pointing at
// it looks there.
import icons { Icon }
import ../play/parade { stretches }
import ../rules/door { Door }
import ../street
import ./session

pub view TrailMap(trail: [Int], progress: F32, gifts: [Size?]) {
  fn look(event: PointerEvent) {
    session.send(:look_at(F32((event.x / max(event.width, 1.0)).clamp(0.0, 1.0)) * street.length))
  }

  <div class="trail-map">
    <svg
      viewBox="0 -3 {stretches} 6"
      role="img"
      aria-label="Where straw has fallen along the street. {describe(gifts)}"
      data-tip="The trail so far"
      data-tip-side="bottom"
      on.pointerdown={look(event)}
      on.pointermove={look(event)}
      on.pointerleave={session.send(:look_at(none))}
    >
      <line x1="0" x2={stretches} y1="0" y2="0"/>
      <path d={bars(trail)}/>
      for door in Door.all {
        // A door that's waiting is lit, and one that has paid is a coin.
        x = F64(door.x / street.length * stretches)
        if gifts[Int(door)] is none {
          <rect class="door waiting" x={x - 1.1} y="-2" width="2.2" height="4" rx="0.4"/>
        } else {
          <rect class="door paid" x={x - 1.5} y="-1.5" width="3" height="3" rx="1.5"/>
        }
      }
      <circle cx={F64(progress * stretches)} cy="0" r="1"/>
    </svg>
    <Icon name={icons.flame}/>
  </div>
}

fn describe(gifts: [Size?]) -> Text {
  states = gifts.map(gift => if gift is none { "waiting" } else { "paid" }).join(", ")
  "The doors: {states}."
}

// One upright line for each stretch that has straw on it.
fn bars(trail: [Int]) -> Text {
  var path = ""
  for stretch, straws in trail {
    reach = min(F64(straws).sqrt() / 4.0, 3.0).to_fixed(1)
    if straws > 0 { path.add("M{stretch}.5 -{reach}V{reach}") }
  }

  path
}

expect bars([0, 16, 4000]) == "M1.5 -1.0V1.0M2.5 -3.0V3.0"
