import test_tabs { BrowserTab, css }
import ./mast { Span }
import ./pages { antennas, open_link, verdict }
import ./samples { knoll, link_over }

with test_tabs

fn crowded() -> Link {
  var link = link_over(knoll)
  link.a.taken = [Span { from: 45, to: 58 }]
  link.b.taken = [Span { from: 1, to: 4 }]
  link
}

test "the cheapest free pair is recommended, and can be used" {
  tab = open_link(30, 20, link: crowded())
  expect tab.texts(css(".recommendation .best")) == ["A 44 m, B 6 m $6,200"]
  expect tab.texts(css(".own-cost")) == ["Yours: A 30 m, B 20 m, for $9,000"]

  tab.click("Use these heights")
  expect antennas(tab) == ["44 m", "6 m"] and verdict(tab) == "Link passes, 0.0 m to spare"
  expect tab.is_visible("These are your heights")
}

test "an antenna at a taken position is pointed out" {
  tab = open_link(45, 4, link: crowded())
  expect tab.texts(css(".verdict .badge")) == ["A 45 m is taken", "B 4 m is taken"]
  tab.press_in("Antenna B", "up")
  expect tab.texts(css(".verdict .badge")) == ["A 45 m is taken"]
}

test "the page says why no pair passes" {
  var short = link_over(knoll)
  (short.a.height, short.b.height) = (30, 20)
  expect open_link(5, 5, link: short)
    .has_text(css(".why-not"), "both masts, the beam is 7.0 m short.")

  var full = link_over(knoll)
  full.a.taken = [Span { from: 20, to: 60 }]
  tab = open_link(5, 5, link: full)
  expect tab.texts(css(".why-not")) == ["Each pair that would clear needs a position that's taken."]
  expect tab.count(css("#trade-chart .best")) == 0
}
