// A finger's drag on a tablet, while a field has an entry that hasn't been finished.
import test_tabs { BrowserTab, css, open_blank_tab }
import ./pages { antennas, pick_example, recommended, saved_plan, verdict }
import ./scene { Scene }

with test_tabs

fn open_tablet() -> BrowserTab {
  tab = open_blank_tab()
  tab.add_touch_screen()
  tab.visit("/")
  tab.resize(1024, 1366)
  pick_example(tab, :blank)
  tab
}

fn tap_and_type(tab: BrowserTab, field: Str, text: Str) {
  tab.tap(field)
  tab.type(field, text)
}

// The picture may be rescaled as the finger lands, so the second place is found afterward.
fn pull_up(tab: BrowserTab, meters: Int, elevation: F64, rise: F64) {
  from = scene_of(tab).spot(meters, elevation)
  tab.finger_down(css("#path-chart"), from.x, from.y)
  up = scene_of(tab).up
  tab.finger_move(css("#path-chart"), from.x, from.y + up.pixel(rise) - up.pixel(0.0))
  tab.finger_up()
}

fn scene_of(tab: BrowserTab) -> Scene { Scene(saved_plan(tab).link, 600.0, 324.0) }

test "a finger's drag is judged at the frequency that was just typed, which is a step of its own" {
  set_time_limit(120s)
  tab = open_tablet()
  tap_and_type(tab, "Frequency, GHz", "0.9")
  pull_up(tab, 0, 125.0, 7.0)
  expect antennas(tab) == ["32 m", "25 m"] and verdict(tab) == "Link fails, 7.5 m short"
  expect recommended(tab) == "A 36 m, B 36 m $7,200"

  tab.tap("Undo")
  expect antennas(tab) == ["25 m", "25 m"] and verdict(tab) == "Link fails, 10.9 m short"
}

test "it's judged with a survey error that was just typed too" {
  set_time_limit(120s)
  tab = open_tablet()
  tap_and_type(tab, "Survey error, m", "20")
  pull_up(tab, 0, 125.0, 7.0)
  expect antennas(tab) == ["32 m", "25 m"] and recommended(tab) == "A 33 m, B 34 m $6,700"
}
