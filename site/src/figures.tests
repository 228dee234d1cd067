import test_tabs { BrowserTab, css, open_blank_tab }
import ./pages { enter, ground_words, open_link, saved_plan, trees_words }

with test_tabs

// What a field should say, the ends of its range, and entries that miss it. `field` finds it, and
// is its `label` unless both masts have that.
data Rule { field: Text, label: Text, words: Text, taken: List<Text>, refused: List<Text> }

fn rule(label: Str, words: Str, taken: Str, refused: Str) -> Rule {
  Rule {
    field: label,
    label,
    words,
    taken: taken.words().list().map(Text),
    refused: "{refused} x".words().list().map(Text),
  }
}

fn Rule.on_mast(self, end: Str, name: Str) -> Rule {
  Rule { ..copy self, field: css("#mast-{end} [name={name}]") }
}

fn height_rule(label: Str) -> Rule {
  rule(label, "Enter whole meters from 1 to 500.", "1 500", "0 501 30.5")
}

fn k_rule(air: Int) -> Rule {
  rule(
    "k factor of air {air}",
    "Enter from 0.2 to 100, with up to two decimals, or as a fraction such as 4/3, of whole numbers from 1 to 999.",
    "0.2 100 0.66 1/5 100/1 999/999",
    "0.19 100.01 0.667 199/996 901/9 1000/999 0 -1 900",
  )
}

fn share_rule(air: Int) -> Rule {
  rule(
    "Zone to clear in air {air}",
    "Enter a whole percentage from 1 to 100.",
    "1 100",
    "0 101 60.5 -1 900",
  )
}

fn lone_fields() -> List<Rule> {
  [
    rule(
      "Frequency, GHz",
      "Enter from 0.1 to 100 GHz, with up to three decimals.",
      "0.1 100 2.437",
      "0.099 100.001 2.4375 0 -1 900",
    ),
    rule(
      "Path length, km",
      "Enter from 0.2 to 150 km, with up to three decimals.",
      "0.2 150 7.125",
      "0.199 150.001 7.1255 0 -1 900",
    ),
    k_rule(1),
    k_rule(2),
    share_rule(1),
    share_rule(2),
    height_rule("Mast height, m").on_mast("a", "height"),
    height_rule("Antenna height, m").on_mast("b", "antenna"),
    rule(
      "Price a meter, $",
      "Enter whole dollars from 0 to 1000000.",
      "0 1000000",
      "-1 1000001 9.5",
    ).on_mast("b", "price"),
    rule(
      "Survey error, m",
      "Enter from 0 to 50 m, with up to one decimal.",
      "50 0 1.5",
      "-0.1 50.1 1.25",
    ),
    rule(
      "Tree growth, m a year",
      "Enter from 0 to 5 m a year, with up to two decimals.",
      "5 0 0.33",
      "-0.01 5.01 0.333",
    ),
    rule(
      "Mature height, m",
      "Enter from 1 to 500 m, with up to one decimal.",
      "1 500 22.5",
      "0.9 500.1 22.55",
    ),
    rule("Service life, years", "Enter whole years from 0 to 100.", "0 100", "-1 101 20.5"),
  ]
}

fn says(tab: BrowserTab, words: Str) -> Bool { tab.has_text(css("body"), words) }

test "a refused entry changes nothing, and is told what its field takes" {
  set_time_limit(180s)
  tab = open_link(40, 20)
  before = saved_plan(tab)
  for it in lone_fields() {
    for text in it.refused {
      enter(tab, it.field, text)
      tab.press("tab")
      expect says(tab, "{it.label}: {it.words}")
      expect saved_plan(tab) == before and tab.is_disabled("Undo")
      tab.click(css("#notices button"))
    }
  }
}

test "each field takes what it says" {
  set_time_limit(180s)
  tab = open_link(40, 20)
  for it in lone_fields() {
    for text in it.taken {
      before = saved_plan(tab)
      enter(tab, it.field, text)
      tab.press("tab")
      expect saved_plan(tab) != before and not says(tab, it.words)
    }
  }
}

// A form's refusal is in the browser's own bubble, which a test can't read. It has the title's
// words.
test "every field that isn't for a name or a file has words for what it takes" {
  tab = open_link(40, 20)
  in_forms = [height_rule("From, m").on_mast("a", "from"), height_rule("To, m").on_mast("b", "to")]
  for it in lone_fields() + in_forms { expect tab.attribute(it.field, "title") == it.words }

  expect tab.count(css("input:not([maxlength], [type=file], [title])")) == 0
  tab.click("Points")
  expect tab.count(css("dialog input:not([maxlength], [title])")) == 0
  expect tab.attribute("Km from A", "title")
    == "Enter from 0 to the path's length in km, with up to three decimals."
  expect tab.attribute("Elevation, m", "title") == ground_words
  expect tab.attribute("Tree height, m", "title") == trees_words
}

test "the table says what a cell takes when it refuses an entry" {
  tab = open_link(40, 20)
  tab.click("Points")
  tab.click(css("td", text: "98.0"))
  for key in ["9", ".", "2", "5", "enter"] { tab.press(key) }
  expect says(tab, "Ground: {ground_words}") and says(tab, "Trees: {trees_words}")
  expect tab.is_disabled("Undo")
}

test "a decimal comma is still taken in German, and one that's unclear is still explained" {
  tab = open_link(40, 20)
  enter(tab, "Frequency, GHz", "1,000")
  tab.press("tab")
  expect says(tab, "That could be two numbers. Write 1000 or 1.000.")

  german = open_blank_tab(browser: "german")
  german.set_language("de")
  german.visit("/")
  enter(german, "Frequency, GHz", "2,4")
  expect saved_plan(german).link.frequency == 2.4
}

// Tree growth has two decimals too, and takes any of these that's a number.
test "a k factor's decimal is taken, refused and left in its field as another field's is" {
  set_time_limit(240s)
  language = each("en", "de", "de-CH")
  tab = open_blank_tab()
  tab.set_language(language)
  tab.visit("/")
  fields = ["k factor of air 1", "Tree growth, m a year"]
  for (text, is_taken) in [
    (" 2.5 ", true),
    ("2", true),
    (".5", true),
    ("+1.25", true),
    ("133e−2", true),
    ("1.30e0", true),
    ("１．５", true),
    ("\u{200f}١٫٧\u{a0}", true),
    ("1,6", language == "de"),
    ("1.400", false),
    ("0,500", false),
    ("1 .5", false),
    ("²", false),
    ("", false),
  ] {
    for field in fields {
      enter(tab, field, text)
      tab.press("tab")
      expect (tab.value(field) == text) == is_taken
    }

    link = saved_plan(tab).link
    expect link.airs[0].k.text() == "{link.allowances.growth}"
  }
}
