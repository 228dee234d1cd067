// One mast in the side view, with its antenna.
import ./desk
import ./keys
import ./link { End }
import ./scale { Spot }
import ./scene { Scene }
import ./wording

pub view Tower(scene: Scene, end: End, on.grab: PointerEvent) {
  live mast = desk.link.mast(end)
  live height = desk.heights.at(end)
  live foot = scene.on_mast(desk.link, end, 0.0)
  live top = scene.on_mast(desk.link, end, F64(@mast.height))
  live antenna = scene.on_mast(desk.link, end, F64(@height))
  live inward = if end == :a { 1.0 } else { -1.0 }

  fn press(event: KeyEvent) {
    wanted = keys.slide(event, desk.heights.at(end), 1, @mast.height) else return
    desk.change(
      (edit plan) => plan.move_antenna(end, wanted),
      step: if event.repeat { :same } else { :own },
    )
  }

  <g class="tower end-{end.name}">
    <path class="lattice" d={lattice(@foot, @top)}/>
    for i, span in @mast.taken key i {
      if span.from > @mast.height { continue }
      upper = scene.on_mast(desk.link, end, F64(min(span.to, @mast.height)) + 0.5)
      lower = scene.on_mast(desk.link, end, F64(span.from) - 0.5)
      <rect
        class="taken"
        x={upper.x - 8.0}
        y={upper.y}
        width="16"
        height={lower.y - upper.y}
        rx="2"
      />
    }
    <circle class="beacon" cx={@top.x} cy={@top.y - 3.0} r="2.5"/>
    <text class="mast-name" x={@top.x - @inward * 12.0} y={@top.y - 18.0}>
      "{end.letter} · {wording.mast_name(desk.link, end)}"
    </text>
    // The empty on.pointermove has Stet follow the pointer outside the picture, which it does for
    // an element with both that and on.pointerdown. The moves bubble up to the chart.
    //
    // A shape in an SVG can't have a touch-action, so preventing the touch is what stops a scroll.
    <g
      class="antenna"
      class.clashes={not @mast.is_free(@height)}
      transform="translate({@antenna.text()})"
      role="slider"
      tabindex="0"
      aria-label="Antenna {end.letter}"
      aria-orientation="vertical"
      aria-valuemin="1"
      aria-valuemax={@mast.height}
      aria-valuenow={@height}
      aria-valuetext="{@height} meters"
      on.pointerdown={
        event.stop_propagation()
        on.grab(event)
      }
      on.pointermove={}
      on.touchstart.prevent={}
      on.keydown={press(event)}
    >
      <circle class="reach" r="24"/>
      <circle class="knob" r="13"/>
      <path class="dish" transform="scale({@inward} 1)" d="M1 -8 A9.5 9.5 0 0 0 1 8 Z M1 0 H7"/>
      <text x={@inward * 18.0} y="-14">"{@height} m"</text>
    </g>
  </g>
}

// Two legs that taper toward the top, with a zigzag between them.
fn lattice(foot: Spot, top: Spot) -> Text {
  bays = ((foot.y - top.y) / 9.0).to_int_clamped(1, 60)
  var braces = "M{leg(foot, top, 0.0, -1.0)}"
  for bay in 1..=bays {
    braces.add("L{leg(foot, top, F64(bay) / F64(bays), if bay % 2 == 0 { -1.0 } else { 1.0 })}")
  }

  left = "M{leg(foot, top, 0.0, -1.0)}L{leg(foot, top, 1.0, -1.0)}"
  right = "L{leg(foot, top, 1.0, 1.0)}L{leg(foot, top, 0.0, 1.0)}"
  left + right + braces
}

fn leg(foot: Spot, top: Spot, along: F64, side: F64) -> Text {
  Spot { x: foot.x + side * (7.0 - 5.0 * along), y: foot.y + (top.y - foot.y) * along }.text()
}
