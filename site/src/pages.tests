// Helpers for the page tests.
import json
import test_tabs { BrowserTab, css, open_blank_tab }
import ./examples { Example }
import ./link { Link, Pair }
import ./plan { Plan }
import ./samples { knoll, link_over, survey_of, wood }
import ./scale { Spot }
import ./scene { Scene }

// What the page should say that the ground and the trees take.
pub const ground_words = "Enter from -500 to 9000 m, with up to one decimal."
pub const trees_words = "Enter from 0 to 500 m, with up to one decimal."

// Opens the page on a link. By default that's the knoll, where 3a + b has to be 138 or more.
pub fn open_link(a: Int, b: Int, link: Link = link_over(knoll)) -> BrowserTab {
  tab = open_blank_tab()
  tab.store(:local, "plan", json.encode(Plan(link, Pair { a, b })))
  tab.visit("/")
  tab
}

pub fn open_wood() -> BrowserTab { open_link(35, 35, link: wood()) }

pub fn open_example(example: Example) -> BrowserTab {
  plan = example.plan()
  open_link(plan.heights.a, plan.heights.b, link: plan.link)
}

// Opens a survey over the example "Level ground, 12 km", with both antennas at one height.
pub fn open_survey(lines: Str, height: Int = 25) -> BrowserTab {
  tab = open_link(height, height, link: Example.blank.plan().link)
  drop(tab, "survey.csv", survey_of(lines))
  tab
}

pub fn saved_plan(tab: BrowserTab) -> Plan {
  json.try_decode<Plan>(tab.stored(:local, "plan") else "") else panic("a plan has been saved")
}

pub fn verdict(tab: BrowserTab) -> Text { tab.texts(css(".verdict h2")).join("") }

pub fn obstacle(tab: BrowserTab) -> Text { tab.texts(css(".obstacle")).join("") }

pub fn antennas(tab: BrowserTab) -> List<Text> { tab.texts(css(".antenna text")) }

// Where an elevation is in the side view, in a window of the usual size.
pub fn spot_at(tab: BrowserTab, meters: Int, elevation: F64) -> Spot {
  Scene(saved_plan(tab).link, 856.0, 462.0).spot(meters, elevation)
}

pub fn point_at_path(tab: BrowserTab, meters: Int, elevation: F64) {
  spot = spot_at(tab, meters, elevation)
  tab.point_at(css("#path-chart"), spot.x, spot.y)
}

pub fn number_of(tab: BrowserTab, selector: Str, attribute: Str) -> F64 {
  tab.attribute(css(selector), attribute)?.to_float() else panic("that attribute is a number")
}

// Reads a polyline or a polygon back from the page.
pub fn spots_of(tab: BrowserTab, selector: Str) -> List<Spot> {
  points = tab.attribute(css(selector), "points") else panic("that shape has points")
  points.split(' ').list().map(pair => {
    numbers = pair.split(',').list().filter_map(number => number.to_float())
    Spot { x: numbers[0], y: numbers[1] }
  })
}

pub fn enter(tab: BrowserTab, field: Str, text: Str) {
  tab.type(field, text)
  tab.press("enter")
}

// Enters those of the four allowances that are given.
pub fn allow(tab: BrowserTab, error: Str = "", growth: Str = "", mature: Str = "", life: Str = "") {
  if error != "" { enter(tab, "Survey error, m", error) }
  if growth != "" { enter(tab, "Tree growth, m a year", growth) }
  if mature != "" { enter(tab, "Mature height, m", mature) }
  if life != "" { enter(tab, "Service life, years", life) }
}

pub fn recommended(tab: BrowserTab) -> Text { tab.texts(css(".recommendation .best")).join("") }

pub fn pick_example(tab: BrowserTab, example: Example) {
  tab.click("Examples")
  tab.click(example.title)
}

pub fn earlier_plans(tab: BrowserTab) -> List<Text> {
  tab.click("Earlier plans")
  entries = tab.texts(css("[role=menuitem]"))
  tab.press("escape")
  entries
}

pub fn bring_back(tab: BrowserTab, entry: Str) {
  tab.click("Earlier plans")
  tab.click(entry)
}

pub fn drop(tab: BrowserTab, name: Str, contents: [u8]) {
  tab.add_file(name, "text/plain", contents)
  tab.drop_files(css(".verdict"), [name])
}

// How Earlier plans lists the plan that `open_wood` opens.
pub const wood_entry = "West to East, 10 km A 35 m, B 35 m"

type Source = file | browser | earlier_plans

// Opens the wood as an older page saved it, from each source in turn. If it has another plan to
// replace, `unsettle` first changes that one, so that nothing can be left over unseen.
pub fn open_older_wood(saved: Str, unsettle: fn(BrowserTab)) -> BrowserTab {
  source = each(Source.file, :browser, :earlier_plans)
  tab = open_blank_tab()
  if source == :browser { tab.store(:local, "plan", saved) }
  if source == :earlier_plans { tab.store(:local, "earlier", "\{\"plans\":[{saved}]}") }
  tab.visit("/")
  if source != :browser { unsettle(tab) }
  if source == :file { drop(tab, "old.json", saved) }
  if source == :earlier_plans { bring_back(tab, wood_entry) }
  tab
}
