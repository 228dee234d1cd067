import test_tabs { BrowserTab, css }
import ./mast { Span }
import ./pages { allow, antennas, open_link, open_wood, point_at_path, recommended, verdict }
import ./samples { knoll, link_over }

with test_tabs

fn crowded() -> Link {
  var link = link_over(knoll)
  link.a.taken = [Span { from: 45, to: 58 }]
  link.b.taken = [Span { from: 1, to: 4 }]
  link
}

test "the cheapest free pair is recommended, and can be used" {
  tab = open_link(30, 20, link: crowded())
  expect tab.texts(css(".recommendation .best")) == ["A 44 m, B 6 m $6,200"]
  expect tab.texts(css(".own-cost")) == ["Yours: A 30 m, B 20 m, for $9,000"]

  tab.click("Use these heights")
  expect antennas(tab) == ["44 m", "6 m"] and verdict(tab) == "Link passes, 0.0 m to spare"
  expect tab.is_visible("These are your heights")
}

test "an antenna at a taken position is pointed out" {
  tab = open_link(45, 4, link: crowded())
  expect tab.texts(css(".verdict .badge")) == ["A 45 m is taken", "B 4 m is taken"]
  tab.press_in("Antenna B", "up")
  expect tab.texts(css(".verdict .badge")) == ["A 45 m is taken"]
  expect tab.texts(css(".antenna.clashes")) == ["45 m"]
}

test "the page says why no pair passes" {
  var short = link_over(knoll)
  (short.a.height, short.b.height) = (30, 20)
  expect open_link(5, 5, link: short)
    .has_text(css(".why-not"), "both masts, the beam is 7.0 m short.")

  var full = link_over(knoll)
  full.a.taken = [Span { from: 20, to: 60 }]
  tab = open_link(5, 5, link: full)
  expect tab.texts(css(".why-not")) == ["Each pair that would clear needs a position that's taken."]
  expect tab.count(css("#trade-chart .best")) == 0
}

fn without(tab: BrowserTab) -> List<Text> { tab.texts(css(".recommendation .without")) }

const plain_pair = "Without allowances: A 33 m, B 33 m, for $6,600"

test "the cheapest pair without allowances is given once there's an error or growth" {
  tab = open_wood()
  allow(tab, mature: "40", life: "10")
  expect without(tab) == [] and recommended(tab) == "A 33 m, B 33 m $6,600"
  expect tab.has_text(css(".recommendation"), "enter them under Allowances.")
  if each(true, false) { allow(tab, error: "5") } else { allow(tab, growth: "0.5") }
  expect without(tab) == [plain_pair] and recommended(tab) == "A 38 m, B 38 m $7,600"
  tab.click("Use these heights")
  expect antennas(tab) == ["38 m", "38 m"]
}

test "it's still given if no pair passes with them, and the page says if there's none either way" {
  tab = open_wood()
  allow(tab, error: "1", growth: "0.5", mature: "50", life: "60")
  expect verdict(tab) == "Link fails, 28.7 m short" and tab.is_visible("No pair passes")
  expect tab.has_text(css(".why-not"), "the beam is 3.7 m short.") and without(tab) == [plain_pair]
  pages.enter(tab, "Frequency, GHz", "0.1")
  expect without(tab) == ["Without allowances: no pair passes either"]
}

// All that the page says of the link, apart from the side view, whose scale waits for a drag to
// end.
fn findings(tab: BrowserTab) -> List<Text> {
  words = tab.texts(css(".verdict, .readout, .air-choices, .pinch, .recommendation, .own-cost"))
  words + [tab.attribute(css("#trade-chart .passing"), "points") else panic("the green is drawn")]
}

test "the recommendation follows a brush stroke before it's let go" {
  tab = open_link(45, 4)
  expect recommended(tab) == "A 45 m, B 4 m $5,700"
  tab.click("Trees")
  point_at_path(tab, 4000, 45.0)
  tab.pointer_down()
  point_at_path(tab, 6000, 45.0)

  // With the knoll's 12 m of trees felled, 3a + b only has to be 90. From so low on mast A, it
  // takes 5 m at B to reach the 124.5 m that the slope needs at 19 km.
  expect recommended(tab) == "A 29 m, B 5 m $4,400"
  expect tab.attribute(css("#trade-chart .best"), "transform") == "translate(174.2,333.8)"
  tab.press("escape")
  expect recommended(tab) == "A 45 m, B 4 m $5,700"
}

test "letting go of a brush changes nothing that the page says" {
  tab = open_link(45, 4)
  before = findings(tab)
  tab.click("Ground")
  point_at_path(tab, 9000, 70.0)
  tab.pointer_down()

  // Some pairs clear the lower of these hills, and none clears the higher.
  point_at_path(tab, 11_000, each(125.0, 170.0))
  during = findings(tab)
  tab.pointer_up()
  expect during == findings(tab) and during != before
}
