// A plot of mast A's heights against mast B's, shaded where the pair passes.
import ./desk
import ./drag_area { DragArea, begin_drag }
import ./link { End, Link, Pair }
import ./scale { Scale, Spot, outline, whole }
import ./trade
import ./wording

const width = 328.0
const height = 400.0

// Each whole meter has a cell, which reaches half a meter to each side of it.
data Plot { across: Scale, up: Scale }

fn Plot.new(link: Link) -> Plot {
  Plot {
    across: Scale { low: 0.5, high: F64(link.a.height) + 0.5, start: 44.0, end: width - 10.0 },
    up: Scale { low: 0.5, high: F64(link.b.height) + 0.5, start: height - 40.0, end: 10.0 },
  }
}

fn Plot.spot(self, a: F64, b: F64) -> Spot { Spot { x: @across.pixel(a), y: @up.pixel(b) } }

fn Plot.pair(self, pair: Pair) -> Spot { @spot(F64(pair.a), F64(pair.b)) }

// The steps under the pairs that pass, and then the top of the plot.
fn Plot.passing(self, least_heights: [Int]) -> List<Spot> {
  var spots = List<Spot>()
  for below, least in least_heights {
    floor = F64(least) - 0.5
    if floor >= @up.high { continue }
    if spots.is_empty() { spots.push(@spot(F64(below) + 0.5, @up.high)) }
    spots.extend([@spot(F64(below) + 0.5, floor), @spot(F64(below) + 1.5, floor)])
  }

  if not spots.is_empty() { spots.push(@spot(@across.high, @up.high)) }
  spots
}

// A line through the pairs that cost as much as this one, which runs off the plot at both ends.
fn Plot.same_cost(self, link: Link, pair: Pair) -> List<Spot> {
  (price_a, price_b) = (F64(link.a.price), F64(link.b.price))
  if price_a + price_b == 0.0 { return [] }
  reach = (@across.high + @up.high) / max(price_a, price_b)
  [-reach, reach].map(along => @spot(F64(pair.a) + along * price_b, F64(pair.b) - along * price_a))
}

pub view TradeChart() {
  live plot = Plot(desk.link)
  live least_heights = trade.least_heights(desk.link)
  live here = @plot.pair(desk.heights)

  fn move(event: PointerEvent) {
    if not desk.is_dragging(event.id) { return }
    a = whole(@plot.across.value(event.x * width / event.width))
    b = whole(@plot.up.value(event.y * height / event.height))
    desk.change_draft((edit plan) => {
      plan.move_antenna(:a, a)
      plan.move_antenna(:b, b)
    })
  }

  <DragArea
    id="trade-chart"
    class="trade-chart"
    viewBox="0 0 {width} {height}"
    role="img"
    aria-label="The pairs of heights that pass"
    on.pointerdown={if begin_drag(event) { move(event) }}
    on.pointermove={move(event)}
  >
    <clipPath id="plot-area">
      <Box from={@plot.spot(0.5, @plot.up.high)} to={@plot.spot(@plot.across.high, 0.5)}/>
    </clipPath>
    <g class="area">
      <rect class="failing" width={width} height={height}/>
      if desk.link.allowances.are_in_use() { <PassingWithout plot={@plot}/> }
      <polygon class="passing" points={outline(@plot.passing(@least_heights))}/>
      <TakenBands plot={@plot}/>
      if desk.cheapest is some(best) {
        <polyline class="same-cost" points={outline(@plot.same_cost(desk.link, best))}/>
      }
      <path class="crosshair" d="M0,{@here.y}H{@here.x}V{height}"/>
    </g>
    <Axes plot={@plot}/>
    <circle class="here" class.passes={desk.verdict.passes()} cx={@here.x} cy={@here.y} r="9"/>
    if desk.cheapest is some(best) {
      <path
        class="best"
        transform="translate({@plot.pair(best).text()})"
        d="M0-8L2.3-2.9 7.6-2.5 3.6 1.2 4.7 6.5 0 3.7-4.7 6.5-3.6 1.2-7.6-2.5-2.3-2.9Z"
      />
    }
  </DragArea>
}

// The green is drawn over this, which leaves the pairs that pass only without the allowances.
view PassingWithout(plot: Plot) {
  live least_heights = trade.least_heights(desk.link.without_allowances())

  <polygon class="passing-without" points={outline(plot.passing(@least_heights))}/>
}

view Box(from: Spot, to: Spot, ...rect) {
  <rect x={from.x} y={from.y} width={to.x - from.x} height={to.y - from.y} .../>
}

view TakenBands(plot: Plot) {
  <pattern
    id="hatching"
    width="6"
    height="6"
    patternUnits="userSpaceOnUse"
    patternTransform="rotate(45)"
  >
    <rect class="hatch-back" width="6" height="6"/>
    <rect class="hatch" width="1.5" height="6"/>
  </pattern>
  for i, span in desk.link.a.taken key i {
    <Box
      class="band"
      from={plot.spot(F64(span.from) - 0.5, plot.up.high)}
      to={plot.spot(F64(span.to) + 0.5, 0.5)}
    />
  }
  for i, span in desk.link.b.taken key i {
    <Box
      class="band"
      from={plot.spot(0.5, F64(span.to) + 0.5)}
      to={plot.spot(plot.across.high, F64(span.from) - 0.5)}
    />
  }
}

view Axes(plot: Plot) {
  for a in plot.across.ticks(32.0) {
    x = plot.across.pixel(F64(a))
    <line class="grid" x1={x} x2={x} y1={plot.up.end} y2={plot.up.start + 4.0}/>
    <text class="figure" x={x} y={plot.up.start + 16.0} text-anchor="middle">"{a}"</text>
  }
  for b in plot.up.ticks(28.0) {
    y = plot.up.pixel(F64(b))
    <line class="grid" x1={plot.across.start - 4.0} x2={plot.across.end} y1={y} y2={y}/>
    <text class="figure" x={plot.across.start - 7.0} y={y + 4.0} text-anchor="end">"{b}"</text>
  }
  <text class="title" x={(plot.across.start + plot.across.end) / 2.0} y={height - 5.0}>
    {axis_title(desk.link, :a)}
  </text>
  <text class="title" transform="translate(12 {(plot.up.start + plot.up.end) / 2.0}) rotate(-90)">
    {axis_title(desk.link, :b)}
  </text>
}

fn axis_title(link: Link, end: End) -> Text { "{end.letter} · {wording.mast_name(link, end)}, m" }
