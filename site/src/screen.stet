// The size of the window. The charts are drawn at about a unit to a pixel, so that their words stay
// the same size on a phone.

var width = Window.size().0

task follow_window {
  loop {
    await Window.wait_for(["resize"])
    @width = Window.size().0
  }
}

// These follow the columns in style.css.
const widest_page = 1480
const two_column_page = 1000
const trade_column = 360

pub live path_chart_width = F64(
  if @width >= two_column_page {
    min(@width, widest_page) - trade_column - 64
  } else {
    max(@width - 24, 280)
  }
)

pub live path_chart_height = (@path_chart_width * 0.54).round().clamp(320.0, 520.0)
