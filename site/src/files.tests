import csv
import test_tabs { BoundingBox, BrowserTab, css, open_blank_tab, open_tab, wait }
import ./examples { Example }
import ./link { Air, Link, Pair }
import ./pages {
  antennas, drop, obstacle, open_link, open_survey, recommended, saved_plan, verdict,
}
import ./physics
import ./profile { Kilometers, Point }
import ./samples { lake, link_over, survey_of }

with test_tabs

test "a survey replaces the ground, and the flat between its points is checked" {
  tab = open_link(60, 60)
  tab.add_file("lake.csv", "text/csv", lake)
  tab.type(css("input[type=file]"), "lake.csv")

  // In the middle, the bulge is 73.21 m and the zone's radius is 24.99 m.
  expect tab.is_visible("Opened lake.csv.") and verdict(tab) == "Link fails, 38.3 m short"
  expect tab.has_text(css(".obstacle"), "The earth's curve at 25 km")
    and antennas(tab) == ["60 m", "60 m"]
}

test "a survey with a point at a half meter reads the same from either end" {
  tab = open_survey(each("0,100 0.5005,370.4 1,600", "0,600 0.4995,370.4 1,100"), height: 23)
  expect tab.is_visible("Opened survey.csv.") and verdict(tab) == "Link fails, 0.1 m short"
  expect recommended(tab).ends_with("$4,700")
}

test "its CSV has the point at both meters, and opens again with the same answer" {
  tab = open_survey("0,100,0, 0.5005,370.4,0,Crag 1,600,0,", height: 23)
  tab.click("Save")
  tab.click("The points and their margins, as CSV")
  file = tab.downloads()[0]
  halves = csv.rows(file.text(), ',').filter(row => row[0] is "0.500" | "0.501")
  expect halves.map(row => row[..5].join(","))
    == ["0.500,370.4,0.0,,-0.1", "0.501,370.4,0.0,Crag,0.4"]

  fresh = open_link(23, 23, link: Example.blank.plan().link)
  drop(fresh, "mine.csv", file.body)
  expect verdict(fresh) == "Link fails, 0.1 m short"
  expect obstacle(fresh).contains("Ground near Crag at 0.5 km")
  expect recommended(fresh) == "A 23 m, B 24 m $4,700"
}

test "the worked example in README.md runs as it's shown" {
  tab = open_tab("/")
  pages.pick_example(tab, :blank)
  drop(tab, "farm.csv", survey_of("0,120,0,Farm 4,135,18,Beeches 9,110,0, 14,135,0,Mill"))
  expect verdict(tab) == "Link fails, 17.3 m short"
  expect obstacle(tab)
    == "Controlling obstacle: Trees on Beeches at 4 km, in Sub-refractive air (k = 0.67)."
  expect recommended(tab) == "A 58 m, B 3 m $6,100"
  tab.click("Use these heights")
  expect verdict(tab) == "Link passes, 0.0 m to spare"
}

test "a plan that's downloaded opens again" {
  tab = open_link(38, 20)
  before = saved_plan(tab)
  tab.click("Save")
  tab.click("The whole plan, as JSON")
  tab.click("Swap ends")
  drop(tab, "mine.json", tab.downloads()[0].body)
  expect tab.is_visible("Opened mine.json.") and saved_plan(tab) == before
}

test "the profile is downloaded with its margins" {
  tab = open_link(38, 20)
  tab.click("Save")
  tab.click("The points and their margins, as CSV")
  expect csv.rows(tab.downloads()[0].text(), ',')[32][..5]
    == ["5.000", "105.0", "12.0", "Knoll", "-1.0"]
}

test "a downloaded profile has its allowances, and opens again with the same answer" {
  tab = pages.open_wood()
  pages.allow(tab, error: "1", growth: "0.5")
  tab.click("Save")
  tab.click("The points and their margins, as CSV")
  file = tab.downloads()[0]
  rows = csv.rows(file.text(), ',')
  expect rows[0][4..] == ["margin_m", "worst_air", "allowance_m"]
  expect rows.has(["5.000", "100.0", "20.0", "", "-8.7", "Standard", "11.0"])
  expect rows.filter(row => row[0] is "0.000" | "4.900" | "10.000").map(row => row[6])
    == ["0.0", "1.0", "0.0"]

  drop(tab, "mine.csv", file.body)
  expect tab.is_visible("Opened mine.csv.") and verdict(tab) == "Link fails, 8.7 m short"
}

test "a file that can't be used changes nothing, and the page says why" {
  tab = open_link(38, 20)
  drop(tab, "late.csv", survey_of("1,0"))
  expect tab.is_visible("Couldn't open late.csv: line 2: the first distance has to be 0.")
  drop(tab, "photo.png", [0x89, 0xff])
  expect tab.is_visible("Couldn't open photo.png: it isn't UTF-8 text.")

  var no_air = json.encode(saved_plan(tab))
  (start, end) = (no_air.find_bytes(`"airs":[`) else 0, no_air.find_bytes(`],"a"`) else 0)
  drop(tab, "no-air.json", concat([no_air.bytes[..start + 8], no_air.bytes[end..]]))
  expect tab.is_visible("Couldn't open no-air.json: it isn't a plan from this page.")
  expect tab.is_disabled("Undo")
}

test "a survey leaves the masts, the frequency and the air conditions as they were" {
  before = Example.ridges.plan()
  tab = pages.open_example(:ridges)
  drop(tab, "lake.csv", lake)
  after = saved_plan(tab).link
  expect after.profile.length == 50 and after == Link { ..before.link, profile: after.profile }
}

test "a file that's too large isn't read" {
  tab = open_link(38, 20)
  drop(tab, "huge.csv", lake.pad_end(16_000_001, fill: '\n'))
  expect tab.is_visible("Couldn't open huge.csv: it's too large.") and tab.is_disabled("Undo")
}

test "trees that a survey has under an unrelated heading aren't left out in silence" {
  tab = open_link(38, 20)
  drop(tab, "wood.csv", "distance_km,ground_m,canopy_m\n0,0,0\n1,0,80\n2,0,0\n")
  wait(10m)
  expect tab.is_visible(
    "Opened wood.csv, but passed over canopy_m. Only ground_m and trees_m count as obstacles."
  )
}

test "a plan whose trees are under another name isn't opened without them" {
  tab = open_link(38, 20)
  drop(tab, "edited.json", json.encode(saved_plan(tab)).replace(`"trees":12`, `"trees_m":12`))
  expect verdict(tab) == "Link fails, 1.0 m short"
  expect tab.is_visible("Couldn't open edited.json: it isn't a plan from this page.")
}

test "a plan is refused if any of its fields has a name that the page doesn't know" {
  set_time_limit(120s)
  plan = Example.ridges.plan()
  text = json.encode(plan)
  names = Set.of(text.split_text(`":`).list().filter_map(part => part.cut_last('"').1.map(Text)))
  expect names.has("trees") and names.has("taken") and names.has("share")

  tab = open_link(38, 20)
  for name in names {
    drop(tab, "{name}.json", text.replace("\"{name}\":", "\"{name}_m\":"))
    expect tab.is_visible("Couldn't open {name}.json: it isn't a plan from this page.")
    wait(20s)
  }

  expect tab.is_disabled("Undo")
}

// No profile has more points than this one, or longer figures, and its names fill their fields.
test "the largest plan is saved in files that aren't too large to open" {
  name = "W".repeat(24)
  points = List.filled_by(physics.max_path_meters + 1, meters => Point {
    at: Kilometers.units(meters),
    ground: 9000,
    trees: 500,
    name,
  })

  var link = link_over(points, airs: [Air { name, k: :decimal(0.2) }])
  link.allowances.error = 50
  plan = Plan(link, Pair { a: 1, b: 1 })
  expect json.encode(plan).size < max_bytes and survey.write(plan).size < max_bytes
}

test "a survey can be dropped on the note that says to drop it" {
  tab = open_link(60, 60)
  tab.add_file("lake.csv", "text/csv", lake)
  tab.drop_files(css("footer code", text: "distance_km"), ["lake.csv"])
  expect verdict(tab) == "Link fails, 38.3 m short"
}

test "every part of the page takes a drop, out to the edges of a wide window" {
  tab = open_link(60, 60)
  tab.resize(2400, 1600)
  for part in ["h1", ".toolbar", "#path-chart", "#trade-chart", "#radio", "footer"] {
    tab.add_file("lake.csv", "text/csv", lake)
    tab.drop_files(css(part), ["lake.csv"])
    expect verdict(tab) == "Link fails, 38.3 m short"
    tab.click("Undo")
  }

  zone = tab.bounding_box(css(".drop"))
  expect zone == BoundingBox { x: 0.0, y: 0.0, width: 2400.0, height: 1600.0 }
}

// The texts are written out as the page saved them before it checked between points.
test "a plan or a survey that was saved earlier opens, and is checked beside its masts" {
  figures = List.filled_by(101, i => (Kilometers.units(500 * i), 10 * (i - 50).abs()))
  points = figures.map(
    ((at, ground)) => `{"at":` + "{at},\"ground\":{ground}" + `.0,"trees":0.0,"name":""}`
  )
  mast = `{"name":"","height":60,"price":100,"taken":[]}`
  plan = `{"link":{"profile":{"length":50.000,"points":[`
    + points.join(",")
    + `]},"frequency":2.400,"airs":[{"name":"Standard","k":1.33,"share":100}],`
    + `"a":`
    + mast
    + `,"b":`
    + mast
    + `},"heights":{"a":1,"b":1}}`
  rows = figures.map(((at, ground)) => "{at},{ground}.0,0.0,,1.0,Standard\r\n")
  sheet = "distance_km,ground_m,trees_m,name,margin_m,worst_air\r\n{rows.join("")}"
  answers = ["Link fails, 0.9 m short", "A 2 m, B 2 m $400"]

  tab = open_blank_tab()
  tab.store(:local, "plan", plan)
  tab.visit("/")
  expect verdict(tab) == answers[0] and recommended(tab) == answers[1]
  for text in [plan, sheet] {
    drop(tab, "lake.csv", lake)
    drop(tab, "earlier.txt", text)
    expect verdict(tab) == answers[0] and recommended(tab) == answers[1]
  }
}

fn with_semicolons(third_line: Str) -> Text {
  "distance_km;ground_m;trees_m\n0;100;0\n{third_line}\n10;100;0\n;;\n"
}

test "a survey with semicolons has decimal commas, and is refused if its marks are unclear" {
  tab = open_tab("/")
  drop(tab, "wood.csv", with_semicolons("5,5;100,5;29,5"))
  expect verdict(tab) == "Link fails, 15.2 m short"
  expect tab.has_text(css(".obstacle"), "Trees at 5.5 km")

  before = saved_plan(tab)
  drop(tab, "high.csv", with_semicolons("5;1.500;0"))
  expect tab.is_visible(
    "Couldn't open high.csv: line 3: ground_m has a point that might mark thousands. Write 1500 or 1,500."
  )
  drop(tab, "mixed.csv", with_semicolons("5,5;100.5;29,5"))
  expect tab.is_visible(
    "Couldn't open mixed.csv: line 3: ground_m mixes points and commas among the figures. Use one of them for decimals, and nothing for thousands."
  )
  expect saved_plan(tab) == before
}
