// The size of the side view. It's drawn at about a unit to a pixel, so that its words stay the same
// size on a phone.

var window = Window.size()

task follow_window {
  loop {
    await Window.wait_for(["resize"])
    @window = Window.size()
  }
}

// These follow the layout in style.css.
const widest_page = 1480
const two_column_page = 1000
const beside_chart = 424
const phone_margins = 24
const above_chart = 244

fn chart_width(window_width: Int) -> Int {
  if window_width >= two_column_page { return min(window_width, widest_page) - beside_chart }
  max(window_width - phone_margins, 280)
}

pub live path_chart_width = F64(chart_width(@window.0))

pub live path_chart_height =
  min(@path_chart_width * 0.54, F64(@window.1 - above_chart)).round().clamp(320.0, 520.0)
