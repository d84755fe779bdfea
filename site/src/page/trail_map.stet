// The whole street in a strip, which is thick wherever straw fell. Pointing at it looks there.
import icons { Icon }
import ../play/parade { stretches }
import ../street
import ./session

pub view TrailMap(trail: [Int], progress: F32) {
  fn look(event: PointerEvent) {
    session.send(:look_at(F32((event.x / max(event.width, 1.0)).clamp(0.0, 1.0)) * street.length))
  }

  <div class="trail-map">
    <svg
      viewBox="0 -3 {stretches} 6"
      role="img"
      aria-label="Where straw has fallen along the street"
      data-tip="The trail so far"
      data-tip-side="bottom"
      on.pointerdown={look(event)}
      on.pointermove={look(event)}
      on.pointerleave={session.send(:look_at(none))}
    >
      <line x1="0" x2={stretches} y1="0" y2="0"/>
      for stretch, straws in trail key stretch {
        thickness = min(F64(straws).sqrt() * 0.5, 6.0)
        <rect x={stretch} y={-thickness / 2.0} width="0.6" height={thickness} rx="0.3"/>
      }
      <circle cx={F64(progress * stretches)} cy="0" r="1"/>
    </svg>
    <Icon name={icons.flame}/>
  </div>
}
