// The arithmetic that both charts share.

// Maps values from `low` to `high` onto pixels from `start` to `end`.
pub data Scale { low: F64, high: F64, start: F64, end: F64 }

pub fn Scale.pixel(self, value: F64) -> F64 {
  @start + (value - @low) / (@high - @low) * (@end - @start)
}

pub fn Scale.value(self, pixel: F64) -> F64 {
  @low + (pixel - @start) / (@end - @start) * (@high - @low)
}

// The least round step that puts whole-numbered ticks at least `spacing` pixels apart.
pub fn Scale.step(self, spacing: F64) -> Int {
  least = (@high - @low) * spacing / (@end - @start).abs()
  var power = 1
  loop {
    for factor in [1, 2, 5] {
      if F64(power * factor) >= least { return power * factor }
    }

    power *= 10
  }
}

pub fn Scale.ticks(self, spacing: F64) -> List<Int> {
  step = @step(spacing)
  var ticks = List<Int>(), tick = whole(@low.ceil()).ceil_div(step) * step
  while F64(tick) <= @high {
    ticks.push(tick)
    tick += step
  }

  ticks
}

// The nearest whole number. A pointer can be far outside a chart, but never this far.
pub fn whole(value: F64) -> Int { value.round().to_int_clamped(-1_000_000_000, 1_000_000_000) }

// Where something is in a drawing, in pixels.
pub data Spot { x: F64, y: F64 }

pub fn Spot.text(self) -> Text { "{@x.to_fixed(1)},{@y.to_fixed(1)}" }

// The `points` of an SVG polyline or polygon.
pub fn outline(spots: [Spot]) -> Text { spots.map(spot => spot.text()).join(" ") }
