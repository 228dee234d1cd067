// A finger's drag on a tablet, while a field has an entry that hasn't been finished.
import json
import test_tabs { BrowserTab, css, open_blank_tab }
import ./examples { Example }
import ./pages { antennas, enter, pick_example, recommended, saved_plan, verdict }
import ./plan { Plan }
import ./scale { Spot }
import ./scene { Scene }

with test_tabs

fn open_tablet() -> BrowserTab {
  tab = open_blank_tab()
  tab.add_touch_screen()
  tab.visit("/")
  tab.resize(1024, 1366)
  pick_example(tab, :blank)
  tab
}

fn tap_and_type(tab: BrowserTab, field: Str, text: Str) {
  tab.tap(field)
  tab.type(field, text)
}

// The picture may be rescaled as the finger lands, so the second place is found afterward.
fn pull_up(tab: BrowserTab, meters: Int, elevation: F64, rise: F64) {
  from = scene_of(tab).spot(meters, elevation)
  tab.finger_down(css("#path-chart"), from.x, from.y)
  up = scene_of(tab).up
  tab.finger_move(css("#path-chart"), from.x, from.y + up.pixel(rise) - up.pixel(0.0))
  tab.finger_up()
}

fn scene_of(tab: BrowserTab) -> Scene { Scene(saved_plan(tab).link, 600.0, 324.0) }

test "a finger's drag is judged at the frequency that was just typed, which is a step of its own" {
  set_time_limit(120s)
  tab = open_tablet()
  tap_and_type(tab, "Frequency, GHz", "0.9")
  pull_up(tab, 0, 125.0, 7.0)
  expect antennas(tab) == ["32 m", "25 m"] and verdict(tab) == "Link fails, 7.5 m short"
  expect recommended(tab) == "A 36 m, B 36 m $7,200"

  tab.tap("Undo")
  expect antennas(tab) == ["25 m", "25 m"] and verdict(tab) == "Link fails, 10.9 m short"
}

test "it's judged with a survey error that was just typed too" {
  set_time_limit(120s)
  tab = open_tablet()
  tap_and_type(tab, "Survey error, m", "20")
  pull_up(tab, 0, 125.0, 7.0)
  expect antennas(tab) == ["32 m", "25 m"] and recommended(tab) == "A 33 m, B 34 m $6,700"
}

table Drag | tool: Str {
  antenna  | "Inspect"
  trade    | "Inspect"
  hills    | "Hills"
  ground   | "Ground"
  trees    | "Trees"
}

// Starts afresh, types in a field, drags, and gives the plan that's left.
fn plan_after(tab: BrowserTab, field: Str, text: Str, drag: Drag, is_finger: Bool) -> Plan {
  tab.store(:local, "plan", json.encode(Example.blank.plan()))
  tab.tap(drag.tool)
  tap_and_type(tab, field, text)

  chart = css(if drag == :trade { "#trade-chart" } else { "#path-chart" })
  from = if drag == :antenna { scene_of(tab).spot(0, 125.0) } else { Spot { x: 200.0, y: 200.0 } }
  to = Spot { x: from.x + 40.0, y: from.y - if drag == :trade { 0.0 } else { 30.0 } }
  if is_finger {
    tab.finger_down(chart, from.x, from.y)
    tab.finger_move(chart, to.x, to.y)
    tab.finger_up()
  } else {
    tab.point_at(chart, from.x, from.y)
    tab.pointer_down()
    for step in 1..=8 {
      along = F64(step) / 8.0
      tab.point_at(chart, from.x + (to.x - from.x) * along, from.y + (to.y - from.y) * along)
    }

    tab.pointer_up()
  }

  saved_plan(tab)
}

// A new length moves the ground under the finger, so it has to be taken before the place is found.
test "every drag leaves the same plan with a finger as with a mouse" {
  set_time_limit(240s)
  drag = Drag.all[each(0..Drag.all.size)]
  tab = open_tablet()
  for (field, text) in [("Frequency, GHz", "0.9"), ("Path length, km", "30")] {
    by_finger = plan_after(tab, field, text, drag, true)
    expect by_finger.link.frequency == 0.9 or by_finger.link.profile.length == 30
    expect by_finger == plan_after(tab, field, text, drag, false)
  }
}

test "a finger takes the entry in any field first, as Enter would have" {
  set_time_limit(240s)
  tab = open_tablet()
  for field in [
    Text("Tree growth, m a year"),
    "Mature height, m",
    "Service life, years",
    "Name of air 1",
    "k factor of air 1",
    "Zone to clear in air 1",
    css("#mast-a [name=site]"),
    css("#mast-a [name=price]"),
    css("#mast-b [name=antenna]"),
    css("#mast-b [name=height]"),
  ] {
    dragged = plan_after(tab, field, "4", :antenna, true)
    tab.tap("Undo")
    undone = saved_plan(tab)
    tab.tap("Undo")
    enter(tab, field, "4")
    expect undone == saved_plan(tab) and dragged.link == undone.link and dragged.heights.a > 25
  }
}

test "a field gets its figure back as a drag begins, and says why unless it was blank" {
  set_time_limit(120s)
  (text, notices) = each(("0.09", 1), ("", 0))
  tab = open_tablet()
  dragged = plan_after(tab, "Frequency, GHz", text, :antenna, each(true, false))
  expect dragged.link.frequency == 11 and tab.value("Frequency, GHz") == "11.000"
  expect dragged.heights.a > 25
  expect tab.count(css("#notices"), showing: "Enter from 0.1 to 100 GHz") == notices
}
