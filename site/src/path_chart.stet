// The side view of the path, with the ground, the masts and the beam.
import ./brush { Aim }
import ./clearance { Reading }
import ./desk
import ./drag_area { DragArea, begin_drag }
import ./grip { Grip, Tool }
import ./link { End }
import ./physics { Meters }
import ./profile { Kilometers }
import ./scale { Spot, outline }
import ./scene { Scene }
import ./screen
import ./tower { Tower }
import ./wording

// `shown` is the tightest place in the air condition whose beam is drawn in full, and `pointed` is
// how far along the path the pointer is.
pub view PathChart(shown: Reading, tool: Tool, edit pointed: Meters?) {
  // The scale comes from the settled plan, so the picture keeps still under a brush.
  live scene = Scene(desk.settled.link, screen.path_chart_width, screen.path_chart_height)

  var grip: Grip? = none
  var pressed_y = 0.0

  fn aim_of(event: PointerEvent) -> Aim {
    zoom = @scene.width / event.width
    @scene.aim(Spot { x: event.x * zoom, y: event.y * zoom })
  }

  fn grab(held: Grip, event: PointerEvent) {
    if begin_drag(event) { (@grip, @pressed_y) = (held, event.client_y) }
  }

  fn move(event: PointerEvent) {
    aim = aim_of(event)
    @pointed = aim.at
    held = @grip else return
    if not desk.is_dragging(event.id) { return }

    // While an antenna is dragged, the figures to watch are those of the tightest place.
    if held is :antenna(_) { @pointed = none }
    pixels = (@pressed_y - event.client_y) * @scene.width / event.width
    rise = @scene.up.value(0.0) - @scene.up.value(pixels)
    before = desk.settled
    desk.change_draft((edit draft) => held.apply(edit draft, before, aim, rise))
    @grip = held.moved_to(aim)
  }

  <DragArea
    id="path-chart"
    class="with-{tool.name}"
    viewBox="0 0 {@scene.width} {@scene.height}"
    role="group"
    aria-label="Side view of the path"
    on.pointerdown={
      if tool.grip(aim_of(event)) is some(held) { grab(held, event) }
      move(event)
    }
    on.pointermove={move(event)}
    on.pointerleave={if not event.touch { @pointed = none }}
  >
    <Sky scene={@scene}/>
    <Land scene={@scene}/>
    <Beam scene={@scene} shown={shown}/>
    <Axes scene={@scene}/>
    <Landmarks scene={@scene}/>
    if @pointed is some(at) { <Cursor scene={@scene} at={at}/> }
    <Pinch scene={@scene} shown={shown}/>
    for end in End.all {
      <Tower scene={@scene} end={end} on.grab={grab(:antenna(end), value)}/>
    }
  </DragArea>
}

view Cursor(scene: Scene, at: Meters) {
  top = scene.top(desk.places[desk.nearest_place(at)])

  <g class="cursor">
    <line x1={top.x} x2={top.x} y1="0" y2={scene.up.start}/>
    <circle cx={top.x} cy={top.y} r="3"/>
  </g>
}

view Sky(scene: Scene) {
  <linearGradient id="sky" x1="0" y1="0" x2="0" y2="1">
    <stop class="sky-high" offset="0"/>
    <stop class="sky-low" offset="1"/>
  </linearGradient>
  <rect class="sky" width={scene.width} height={scene.up.start}/>
}

view Land(scene: Scene) {
  live points = desk.link.profile.points
  live canopy = outline(scene.solid(@points.map(point => scene.top(point))))

  <linearGradient id="soil" x1="0" y1="0" x2="0" y2="1">
    <stop class="soil-high" offset="0"/>
    <stop class="soil-low" offset="1"/>
  </linearGradient>
  <clipPath id="obstacles"><polygon points={@canopy}/></clipPath>
  <polygon class="canopy" points={@canopy}/>
  <path class="forest" d={scene.forest(@points)}/>
  <polygon class="ground" points={outline(scene.solid(@points.map(point => scene.ground(point))))}/>
}

// It's hatched, in the red too, so that it can be told from what's there today.
view Allowance(scene: Scene, shown: Reading) {
  live bands = scene.allowance(desk.link)

  <Hatching id="allowed"/>
  <path class="allowance" d={@bands}/>
  if not shown.passes() {
    <Hatching id="allowed-in-zone"/>
    <path class="allowance in-zone" d={@bands}/>
  }
}

view Hatching(...pattern) {
  <pattern width="5" height="5" patternUnits="userSpaceOnUse" patternTransform="rotate(45)" ...>
    <rect class="hatch-back" width="5" height="5"/>
    <rect class="hatch" width="2" height="5"/>
  </pattern>
}

view Axes(scene: Scene) {
  <g class="axes" aria-hidden="true">
    for elevation in scene.up.ticks(44.0) {
      y = scene.up.pixel(F64(elevation))
      if y < 14.0 or y > scene.up.start - 8.0 { continue }
      <polyline class="contour" points={outline(scene.contour(elevation))}/>
      <text class="elevation" x="6" y={y + 4.0}>"{elevation} m"</text>
    }
    <rect class="footing" y={scene.up.start} width={scene.width} height="30"/>
    for at in scene.across.ticks(64.0) {
      x = scene.across.pixel(F64(at))
      <line class="tick" x1={x} x2={x} y1={scene.up.start} y2={scene.up.start + 5.0}/>
      <text class="distance" x={x} y={scene.up.start + 19.0}>
        {wording.kilometers(Kilometers.units(at))}
      </text>
    }
  </g>
}

view Landmarks(scene: Scene) {
  for i, point in desk.link.profile.points.filter(it => not it.name.is_blank()) key i {
    spot = scene.ground(point)
    <text
      class="landmark"
      x={spot.x.clamp(50.0, scene.width - 50.0)}
      y={min(spot.y + 44.0, scene.up.start - 6.0)}
    >
      {point.name}
    </text>
  }
}

view Beam(scene: Scene, shown: Reading) {
  live beams = desk.link.airs.map(air => scene.beam(desk.link, desk.heights, air))
  live sections = @beams[shown.air]
  live limit = @sections.map(it => it.limit)
  live above_limit =
    @limit + [Spot { x: scene.across.end, y: -9.0 }, Spot { x: scene.across.start, y: -9.0 }]

  <g class="beam" class.passes={shown.passes()}>
    <polygon
      class="zone"
      points={outline(@sections.map(it => it.upper) + @sections.reversed().map(it => it.lower))}
    />
    if not shown.passes() {
      <clipPath id="above-limit"><polygon points={outline(@above_limit)}/></clipPath>
      <polygon class="intrusion" points={outline(@above_limit)}/>
    }
    // This is over the zone, whose glow would turn its red to orange.
    if desk.link.allowances.are_in_use() { <Allowance scene={scene} shown={shown}/> }
    for air, other in @beams key air {
      if air != shown.air {
        <polyline class="other-limit air-{air}" points={outline(other.map(it => it.limit))}/>
      }
    }
    <polyline class="limit air-{shown.air}" points={outline(@limit)}/>
    <polyline class="ray" points={outline(@sections.map(it => it.middle))}/>
  </g>
}

// Marks the gap, or the overlap, at the tightest place.
view Pinch(scene: Scene, shown: Reading) {
  place = desk.places[shown.place]
  section = scene.section(desk.link, desk.heights, desk.link.airs[shown.air], place.at.units)
  top = scene.judged_top(desk.link, place)
  label = Spot {
    x: top.x.clamp(
      scene.across.start + 104.0,
      max(scene.across.end - 104.0, scene.across.start + 104.0),
    ),
    y: max(min(top.y, section.upper.y) - 30.0, 56.0),
  }

  <g class="pinch" class.passes={shown.passes()}>
    <line class="leader" x1={label.x} y1={label.y} x2={top.x} y2={top.y}/>
    <line class="gap" x1={top.x} y1={top.y} x2={top.x} y2={section.limit.y}/>
    <circle cx={top.x} cy={top.y} r="4.5"/>
    <rect x={label.x - 58.0} y={label.y - 12.0} width="116" height="24" rx="12"/>
    <text x={label.x} y={label.y + 4.5}>{wording.margin(shown.margin)}</text>
  </g>
}
