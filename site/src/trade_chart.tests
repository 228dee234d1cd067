import test_tabs { BrowserTab, css }
import ./mast { Span }
import ./pages { allow, antennas, open_link, open_wood, spots_of, verdict }
import ./samples { knoll, link_over }

with test_tabs

// Mast A is 60 m and mast B is 40 m, across 274 units and up 350.
fn uneven() -> Link {
  var link = link_over(knoll)
  link.b.height = 40
  link.a.taken = [Span { from: 45, to: 58 }]
  link
}

fn x_of(a: F64) -> F64 { 44.0 + (a - 0.5) * 274.0 / 60.0 }
fn y_of(b: F64) -> F64 { 360.0 - (b - 0.5) * 350.0 / 40.0 }
fn spot_of(a: F64, b: F64) -> Text { Spot { x: x_of(a), y: y_of(b) }.text() }

test "the green begins where 3a + b reaches 138" {
  tab = open_link(30, 20, link: uneven())
  edge = spots_of(tab, ".passing").map(spot => spot.text())
  expect edge[..5] == [
    spot_of(32.5, 40.5), spot_of(32.5, 38.5), spot_of(33.5, 38.5), spot_of(33.5, 35.5),
    spot_of(34.5, 35.5),
  ]
  expect edge[edge.size - 2..] == [spot_of(60.5, 2.5), spot_of(60.5, 40.5)]
}

test "the dot, the star, the line and the taken band are where they belong" {
  tab = open_link(30, 20, link: uneven())
  expect (pages.number_of(tab, ".here", "cx") - x_of(30.0)).abs() < 0.01
  expect (pages.number_of(tab, ".here", "cy") - y_of(20.0)).abs() < 0.01
  expect tab.attribute(css("#trade-chart .best"), "transform") == "translate({spot_of(44.0, 6.0)})"
  expect (pages.number_of(tab, ".band", "x") - x_of(44.5)).abs() < 0.01
  expect (pages.number_of(tab, ".band", "width") - 14.0 * 274.0 / 60.0).abs() < 0.01

  // At $100 and $300 a meter, both ends of the line cost $6,200.
  plot = Plot(uneven())
  line = spots_of(tab, ".same-cost")
  expect line.map(it => whole(plot.across.value(it.x) + 3.0 * plot.up.value(it.y))) == [62, 62]
}

test "a drag on the plot moves both antennas, as one step" {
  tab = open_link(30, 20, link: uneven())
  tab.point_at(css("#trade-chart"), x_of(40.0), y_of(17.0))
  tab.pointer_down()
  expect antennas(tab) == ["40 m", "17 m"] and verdict(tab) == "Link fails, 0.3 m short"
  tab.point_at(css("#trade-chart"), x_of(40.0), y_of(18.0))
  expect verdict(tab) == "Link passes, 0.0 m to spare"
  tab.point_at(css("#trade-chart"), 0.0, -20.0)
  tab.pointer_up()
  expect antennas(tab) == ["1 m", "40 m"]
  tab.click("Undo")
  expect antennas(tab) == ["30 m", "20 m"]
}

test "a finger that scrolls the page over the plot moves nothing, but a tap does" {
  tab = open_link(30, 20, link: uneven())
  tab.finger_down(css("#trade-chart"), x_of(40.0), y_of(10.0))
  tab.finger_move(css("#trade-chart"), x_of(40.0), y_of(30.0))
  tab.finger_up()
  expect antennas(tab) == ["30 m", "20 m"] and tab.is_disabled("Undo")

  tab.finger_down(css("#trade-chart"), x_of(40.0), y_of(10.0))
  tab.finger_up()
  expect antennas(tab) == ["40 m", "10 m"]
}

test "mast A is along the bottom and mast B is up the side, with B's taken band across" {
  var link = link_over(knoll)
  (link.b.height, link.b.taken) = (40, [Span { from: 11, to: 15 }])
  tab = open_link(30, 20, link: link)
  expect tab.texts(css(".title:not([transform])")) == ["A · West, m"]
  expect tab.texts(css(".title[transform]")) == ["B · East, m"]
  expect (pages.number_of(tab, ".band", "y") - y_of(15.5)).abs() < 0.01

  across = tab.attribute(css(".figure[text-anchor=middle]", text: "40"), "x")?.to_float() else 0.0
  up = tab.attribute(css(".figure[text-anchor=end]", text: "40"), "y")?.to_float() else 0.0
  expect (across - x_of(40.0)).abs() < 0.01 and (up - 4.0 - y_of(40.0)).abs() < 0.01
}

// Whether the middle of a pair's cell is inside a shape, by counting the edges straight above it.
fn covers(shape: [Spot], a: Int, b: Int) -> Bool {
  spot = Plot(samples.wood()).pair(Pair { a, b })
  var crossings = 0
  for i, from in shape {
    to = shape[(i + 1) % shape.size]
    if (from.x < spot.x) != (to.x < spot.x) and from.y < spot.y { crossings += 1 }
  }

  crossings % 2 == 1
}

// Over the trees, a + b has to be 66 today, and 86 once they've grown by 10 m.
test "the pairs that pass only without the allowances are shaded, and aren't green" {
  tab = open_wood()
  key = "Passes only without allowances"
  expect tab.count(css(".passing-without")) == 0 and not tab.is_visible(key)
  allow(tab, growth: "0.5")
  expect tab.is_visible(key)

  (green, shaded) = (spots_of(tab, ".passing"), spots_of(tab, ".passing-without"))
  for a in 15..=60 {
    for b in 15..=60 {
      expect covers(green, a, b) == (a + b >= 86) and covers(shaded, a, b) == (a + b >= 66)
    }
  }

  // The green comes second, so it's on top.
  expect tab.count(css(".passing-without + .passing")) == 1
}
