import test_tabs { css, role }
import ./pages { antennas, enter, open_link, recommended, saved_plan }
import ./samples

with test_tabs

fn field(end: Str, name: Str) -> Text { css("#mast-{end} [name={name}]") }

test "a mast's price and height change the recommendation" {
  tab = open_link(30, 50)
  expect recommended(tab) == "A 45 m, B 4 m $5,700"
  enter(tab, field("a", "price"), "1000")
  expect recommended(tab) == "A 26 m, B 60 m $44,000"

  enter(tab, field("b", "height"), "45")
  expect recommended(tab) == "A 31 m, B 45 m $44,500"
  expect antennas(tab) == ["30 m", "45 m"] and tab.value(field("b", "antenna")) == "45"
}

test "an antenna that's typed above its mast goes to the top" {
  tab = open_link(60, 20)
  enter(tab, field("a", "antenna"), "75")
  expect tab.value(field("a", "antenna")) == "60"
  expect tab.is_visible("Mast A is 60 m tall, so its antenna is at the top.")
}

test "a height that isn't whole meters changes nothing" {
  tab = open_link(30, 20)
  for text in ["0", "12.5", "501", "tall", ""] {
    enter(tab, field("a", "height"), text)
    tab.focus(field("b", "site"))
    expect tab.value(field("a", "height")) == "60" and tab.is_disabled("Undo")
  }
}

test "a site with no name is called by its letter" {
  tab = open_link(30, 20)
  enter(tab, field("a", "site"), " ")
  enter(tab, field("b", "site"), "Quarry")
  expect tab.texts(css(".mast-name")) == ["A · Mast A", "B · Quarry"]
}

test "positions are marked as taken, and freed again" {
  tab = open_link(30, 20)
  for _ in 0..2 {
    tab.type(field("a", "from"), "58")
    enter(tab, field("a", "to"), "45")
  }

  enter(tab, field("a", "to"), "44")
  expect tab.texts(css("#mast-a li")) == ["44 m", "45–58 m"]
  expect recommended(tab) == "A 59 m, B 3 m $6,800"

  tab.click("Free 45–58 m on mast A")
  expect tab.texts(css("#mast-a li")) == ["44 m"] and recommended(tab) == "A 45 m, B 4 m $5,700"
}

test "a stretch has to be given, and to be on the mast" {
  tab = open_link(30, 20)
  tab.click(css("#mast-b form button"))
  expect tab.is_visible("Enter the heights that are taken.")
  enter(tab, field("b", "from"), "61")
  expect tab.is_visible("This mast is only 60 m tall.") and saved_plan(tab).link.b.taken == []
}

test "freeing one stretch leaves the others taken" {
  var link = samples.link_over(samples.knoll)
  link.a.taken = [Span { from: 5, to: 9 }, Span { from: 5, to: 20 }, Span { from: 45, to: 58 }]
  link.b.taken = link.a.taken
  tab = open_link(30, 30, link: link)
  tab.click("Free 5–9 m on mast A")
  expect tab.texts(css("#mast-a li")) == ["5–20 m", "45–58 m"] and saved_plan(tab).link.b == link.b
}
