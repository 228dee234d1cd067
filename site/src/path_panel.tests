import test_tabs { BrowserTab, css, open_tab }
import ./link { Air }
import ./mast
import ./samples
import ./scale
import ./pages { number_of, open_link, point_at_path, saved_plan, spot_at, spots_of, verdict }

with test_tabs

// Whether a line of the beam is drawn at this elevation, half way along the path.
fn is_drawn_at(tab: BrowserTab, line: Str, elevation: F64) -> Bool {
  (spots_of(tab, line)[36].y - spot_at(tab, 10_000, elevation).y).abs() < 0.2
}

// Half way, the straight line is at 139 m and the zone's radius is 15.81 m. The bulge is 5.90 m in
// standard air and 11.71 m in thin air.
test "choosing an air condition changes the picture, and not the verdict" {
  tab = open_link(38, 20)
  expect tab.texts(css(".air-choices button"))
    == ["Worst case Sub-refractive", "Standard 3.3 m to spare", "Sub-refractive 1.0 m short"]
  expect is_drawn_at(tab, ".limit", 111.48) and is_drawn_at(tab, ".other-limit", 117.29)
  expect tab.texts(css(".pinch")) == ["1.0 m short"] and tab.count(css(".intrusion")) == 1

  tab.click(css(".air-choices .air-0"))
  expect is_drawn_at(tab, ".limit", 117.29) and is_drawn_at(tab, ".other-limit", 111.48)
  expect tab.texts(css(".pinch")) == ["3.3 m to spare"] and tab.count(css(".intrusion")) == 0
  expect verdict(tab) == "Link fails, 1.0 m short"
}

test "the ground, the trees and the obstacle's mark are drawn at the knoll" {
  tab = open_link(38, 20)
  (foot, top) = (spot_at(tab, 5000, 105.0), spot_at(tab, 5000, 117.0))
  expect spots_of(tab, ".ground").any(spot => spot.text() == foot.text())
  expect spots_of(tab, ".canopy").any(spot => spot.text() == top.text())
  expect (tab.attribute(css(".forest"), "d") else "").contains("L{top.text()}L")
  expect (number_of(tab, ".pinch circle", "cx"), number_of(tab, ".pinch circle", "cy"))
    == (top.x, top.y)
}

test "the allowance stands on today's trees, and is red where it reaches into the zone" {
  tab = pages.open_wood()
  expect tab.count(css(".allowance")) == 0
  pages.allow(tab, growth: "0.1")
  expect tab.count(css(".allowance")) == 1 and tab.count(css(".allowance.in-zone")) == 0

  pages.allow(tab, growth: "0.5")
  corners = [
    (4900, 100.0), (5000, 130.0), (5100, 100.0), (5100, 100.0), (5000, 120.0), (4900, 100.0),
  ]
  band = corners.map(((meters, elevation)) => spot_at(tab, meters, elevation))
  for shape in [".allowance:not(.in-zone)", ".allowance.in-zone"] {
    expect tab.attribute(css(shape), "d") == "M{scale.outline(band)}Z"
  }

  // The red is cut off at the zone's edge, today's trees keep their height, and the mark is on top.
  expect spots_of(tab, "#above-limit polygon").starts_with(spots_of(tab, ".limit"))
  expect spots_of(tab, ".canopy").any(spot => spot.text() == band[4].text())
  expect number_of(tab, ".pinch circle", "cy") == band[1].y
}

test "the picture goes back to the worst case if the chosen air is removed" {
  tab = open_link(38, 20)
  tab.click(css(".air-choices .air-1"))
  tab.click("Remove air 2")
  expect tab.texts(css(".air-choices [aria-pressed=true]")) == ["Worst case Standard"]
}

test "the antennas and the taken positions are drawn at their heights" {
  var link = samples.link_over(samples.knoll)
  link.b.taken = [mast.Span { from: 30, to: 90 }]
  tab = open_link(38, 20, link: link)
  (a, b) = (spot_at(tab, 0, 138.0), spot_at(tab, 20_000, 140.0))
  expect tab.attribute(css(".end-a .antenna"), "transform") == "translate({a.text()})"
  expect tab.attribute(css(".end-b .antenna"), "transform") == "translate({b.text()})"

  // The stretch is cut off at the top of the mast.
  top = number_of(tab, ".taken", "y")
  expect (top - spot_at(tab, 20_000, 180.5).y).abs() < 0.01
  expect (top + number_of(tab, ".taken", "height") - spot_at(tab, 20_000, 149.5).y).abs() < 0.01
}

test "the zone is drawn in full, even where only part of it has to be clear" {
  link = samples.link_over(samples.knoll, airs: [Air { ..samples.thin, share: 60 }])
  tab = open_link(38, 20, link: link)
  expect is_drawn_at(tab, ".ray", 127.29) and is_drawn_at(tab, ".zone", 143.1)
  expect is_drawn_at(tab, ".limit", 117.8)
}

test "the axes' labels stand where their figures are drawn" {
  tab = open_link(38, 20)
  (elevation, distance) = (css(".elevation", text: "100 m"), css(".distance", text: "4 km"))
  expect tab.attribute(elevation, "y")?.to_float() == spot_at(tab, 0, 100.0).y + 4.0
  expect tab.attribute(distance, "x")?.to_float() == spot_at(tab, 4000, 0.0).x
}

// The beam crosses the knoll at 138.75 m, and the zone's radius there is 13.69 m.
test "the readout gives the sum for the air condition that's chosen" {
  airs: List<Air> = [Air { ..samples.standard, share: 60 }, samples.thin]
  tab = open_link(43, 6, link: samples.link_over(samples.knoll, airs: airs))
  in_thin_air: List<Text> = [
    "5 km", "138.8 m", "105.0 m", "12.0 m", "0.0 m", "8.8 m", "13.7 m", "0.8 m short",
  ]
  expect tab.texts(css(".readout dd")) == in_thin_air and tab.count(css(".readout .fails")) == 1

  // In standard air it's the slope below mast B that's tightest.
  tab.click(css(".air-choices .air-0"))
  expect tab.texts(css(".readout dd"))
    == ["19.801 km", "126.2 m", "119.1 m", "0.0 m", "0.0 m", "0.2 m", "1.9 m", "4.9 m to spare"]

  point_at_path(tab, 5000, 150.0)
  expect tab.texts(css(".readout dd"))
    == ["5 km", "138.8 m", "105.0 m", "12.0 m", "0.0 m", "4.4 m", "8.2 m", "9.1 m to spare"]
  expect tab.count(css(".readout .passes")) == 1

  tab.click(css(".air-choices button", text: "Worst case Sub-refractive"))
  expect tab.texts(css(".readout dd")) == in_thin_air
}

test "the readout's sum has the allowance, beside the ground and trees as surveyed" {
  tab = pages.open_wood()
  pages.allow(tab, error: "1", growth: "0.5")
  expect tab.texts(css(".readout dt"))[2..5] == ["− Ground", "− Trees", "− Allowance"]
  expect tab.texts(css(".readout dd"))
    == ["5 km", "135.0 m", "100.0 m", "20.0 m", "11.0 m", "1.5 m", "11.2 m", "8.7 m short"]

  tab.press_in("Point to read out", "left")
  expect tab.texts(css(".readout dd"))[..5] == ["4.9 km", "135.0 m", "100.0 m", "0.0 m", "1.0 m"]
  tab.press("end")
  expect tab.texts(css(".readout dd"))[..5] == ["10 km", "135.0 m", "100.0 m", "0.0 m", "0.0 m"]
}

// The marks that are green on a pass. The last three are for the air condition that's drawn.
fn green_marks(tab: BrowserTab) -> List<Text> {
  marks: List<Text> = [".verdict", ".here", ".yours", ".beam", ".pinch", ".readout div"]
  marks.filter(mark => tab.count(css("{mark}.passes")) == 1)
}

const tick = "M20 6 9 17l-5-5"

fn has_tick(tab: BrowserTab) -> Bool { tab.attribute(css(".seal path"), "d") == tick }

test "nothing is green that doesn't pass" {
  tab = open_link(39, 20)
  expect green_marks(tab) == [] and not has_tick(tab)
  expect tab.texts(css(".air-choices .passes")) == ["4.1 m to spare"]
  expect tab.texts(css(".air-choices .fails")) == ["0.3 m short"]

  tab.click(css(".air-choices .air-0"))
  expect green_marks(tab) == [".beam", ".pinch", ".readout div"]

  tab.press_in("Antenna B", "up")
  expect green_marks(tab) == [".verdict", ".here", ".yours", ".beam", ".pinch", ".readout div"]
  expect has_tick(tab)
}

test "the verdict names the air condition that controls, wherever it's listed" {
  airs: List<Air> = [samples.standard, samples.thin, Air { name: "", k: :decimal(3) }]
  tab = open_link(38, 20, link: samples.link_over(samples.knoll, airs: airs))
  expect tab.texts(css(".obstacle"))
    == ["Controlling obstacle: Trees on Knoll at 5 km, in Sub-refractive air (k = 0.67)."]
  expect tab.texts(css(".air-choices span"))
    == ["Worst case", "Standard", "Sub-refractive", "Unnamed"]
}

test "the ground is redrawn under a brush before it's let go" {
  tab = open_link(38, 20)
  tab.click("Trees")
  point_at_path(tab, 4000, 45.0)
  tab.pointer_down()
  point_at_path(tab, 6000, 45.0)
  expect spots_of(tab, ".canopy") == spots_of(tab, ".ground")
  tab.press("escape")
  expect spots_of(tab, ".canopy") != spots_of(tab, ".ground")
}

// In thin air the full zone would be 4 m short.
test "a pass says so if it isn't for the beam's full width" {
  airs: List<Air> = [Air { ..samples.thin, share: 10 }, Air { name: "Ducting", k: :decimal(3) }]
  tab = open_link(34, 20, link: samples.link_over(samples.knoll, airs: airs))
  expect verdict(tab) == "Link passes, 2.8 m to spare"
  expect tab.texts(css(".verdict .shares"))
    == ["Less than the beam's full width is checked: 10% of the zone in Sub-refractive air."]
}

test "the readout doesn't call a share of the zone its radius" {
  airs: List<Air> = [Air { ..samples.standard, share: 60 }, samples.thin]
  tab = open_link(43, 6, link: samples.link_over(samples.knoll, airs: airs))
  expect tab.texts(css(".readout dt"))[6] == "− Zone radius"
  tab.click(css(".air-choices .air-0"))
  expect tab.texts(css(".readout dt"))[6] == "− 60% of zone"
}

test "the verdict gives each share that's been lowered, whichever air condition controls" {
  set_time_limit(120s)
  airs: List<Air> = [
    Air { ..samples.standard, share: each(100, 1) },
    Air { ..samples.thin, share: each(100, 60) },
    Air { name: "", k: :decimal(3), share: each(100, 99) },
  ]

  tab = open_link(each(20, 60), 20, link: samples.link_over(samples.knoll, airs: airs))
  words = tab.texts(css(".verdict")).join("")
  for air in airs {
    expect words.contains(" {air.share}% of the zone") == (air.share < 100)
  }

  expect words.contains("%") == airs.any(air => air.share < 100)
}

test "the keyboard can read out a point that isn't the tightest" {
  tab = open_link(40, 20)
  tab.press_in("Point to read out", "home")
  for _ in 0..15 { tab.press("right") }
  expect tab.texts(css(".readout dd"))
    == ["1.96 km", "140.0 m", "80.0 m", "0.0 m", "0.0 m", "4.1 m", "9.4 m", "46.4 m to spare"]
  expect tab.count(css(".cursor")) == 1 and tab.is_disabled("Undo")

  tab.press("tab")
  expect tab.texts(css(".readout dd"))[0] == "5 km" and tab.count(css(".cursor")) == 0
}

test "the keyboard reads out what the pointer does, at every point" {
  set_time_limit(120s)
  tab = open_link(38, 20)
  tab.click(css(".air-choices .air-0"))
  places = saved_plan(tab).link.places()
  by_pointer = places.map(place => {
    point_at_path(tab, place.at.units, 150.0)
    tab.texts(css(".readout dd"))
  })

  tab.press_in("Point to read out", "end")
  for figures in reverse by_pointer {
    expect tab.texts(css(".readout dd")) == figures
    tab.press("left")
  }

  expect tab.texts(css(".readout dd")) == by_pointer[0]
}

fn chosen_name(tab: BrowserTab) -> Text {
  tab.texts(css(".air-choices [aria-pressed=true] span")).join("")
}

test "the picture keeps to its air condition when another is removed" {
  tab = open_tab("/")
  tab.click(css(".air-choices .air-1"))
  tab.click("Remove air 1")
  expect chosen_name(tab) == "Sub-refractive" and tab.texts(css(".pinch")) == ["12.5 m short"]
  tab.click("Remove air 1")
  expect chosen_name(tab) == "Worst case"
}

test "the choice follows its air condition through any removal, Undo and Redo, in either tab" {
  set_time_limit(240s)
  tab = open_tab("/")
  actor = each(tab, open_tab("/"))
  for chosen in 0..3 {
    for removed in 0..3 {
      tab.click(css(".air-choices .air-{chosen}"))
      expected = if removed == chosen { "Worst case" } else { chosen_name(tab) }
      for button in ["Remove air {removed + 1}", "Undo", "Redo", "Undo"] {
        actor.click(button)
        expect chosen_name(tab) == expected
      }
    }
  }
}

test "the choice is told from its twins, and outlasts a change to its figures" {
  tab = open_link(
    38,
    20,
    link: samples.link_over(samples.knoll, airs: List.filled(4, samples.thin)),
  )
  tab.click(css(".air-choices .air-1"))
  tab.click("Remove air 2")
  expect chosen_name(tab) == "Worst case"

  tab.click(css(".air-choices .air-1"))
  tab.click("Remove air 1")
  pages.enter(tab, "Name of air 1", "Dawn")
  pages.enter(tab, "k factor of air 1", "0.9")
  expect chosen_name(tab) == "Dawn"
}

test "the choice outlasts an example that has the same air conditions" {
  tab = open_tab("/")
  tab.click(css(".air-choices .air-2"))
  pages.pick_example(tab, :flats)
  expect chosen_name(tab) == "Super-refractive" and tab.texts(css(".pinch")) == ["39.8 m to spare"]
  expect verdict(tab) == "Link fails, 6.1 m short"
}

test "it outlasts a plan from a file only if that has the chosen air condition" {
  set_time_limit(120s)
  tab = open_tab("/")
  for _ in 0..2 { tab.click("Remove air 1") }
  tab.click("Save")
  tab.click("The whole plan, as JSON")
  for (chosen, after) in [(2, "Super-refractive"), (1, "Worst case")] {
    pages.pick_example(tab, :ridges)
    tab.click(css(".air-choices .air-{chosen}"))
    pages.drop(tab, "mine.json", tab.downloads()[0].body)
    expect chosen_name(tab) == after
  }
}
