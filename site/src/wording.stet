// How the page puts figures and places into words.
import ./allowances { Allowances, Years }
import ./clearance { Reading }
import ./link { Air, End, Link, Pair }
import ./mast { Span }
import ./physics
import ./places { Place }
import ./profile { Kilometers, Profile, Tenths }

// Drops the zeros at the end of a decimal, so that 7.600 reads as 7.6.
pub fn trimmed(decimal: Str) -> Text {
  if not decimal.has('.') { return decimal }
  var short = decimal
  while short.strip_suffix("0") is some(rest) { short = rest }
  short.strip_suffix(".") else short
}

pub fn kilometers(distance: Kilometers) -> Text { "{trimmed("{distance}")} km" }

pub fn nearest_tenth(millimeters: Int) -> Tenths { Tenths.units((millimeters + 50).floor_div(100)) }

pub fn meters(millimeters: Int) -> Text { "{nearest_tenth(millimeters)} m" }

pub fn dollars(amount: Int) -> Text { "${amount.with_commas()}" }

// This rounds against the link, so a shortfall never reads as 0.0 m.
pub fn margin(millimeters: Int) -> Text {
  tenths = Tenths.units(millimeters.floor_div(100))
  if tenths < 0 { "{-tenths} m short" } else { "{tenths} m to spare" }
}

pub fn verdict(controlling: Reading) -> Text {
  outcome = if controlling.passes() { "Link passes" } else { "Link fails" }
  "{outcome}, {margin(controlling.margin)}"
}

pub fn mast_name(link: Link, end: End) -> Text {
  name = link.mast(end).name
  if name.is_blank() { "Mast {end.letter}" } else { name }
}

pub fn sites(link: Link) -> Text {
  "{mast_name(link, :a)} to {mast_name(link, :b)}, {kilometers(link.profile.length)}"
}

pub fn pair(heights: Pair) -> Text { "A {heights.a} m, B {heights.b} m" }

// A landmark lends its name to places within the path's length divided by this.
const landmark_reach = 20

// Names a place, as in "Trees near Miller's Ridge".
pub fn obstacle(profile: Profile, place: Place) -> Text {
  if not place.name.is_blank() {
    return if place.trees > 0 { "Trees on {place.name}" } else { place.name }
  }

  kind = if place.trees > 0 { "Trees" } else { "Ground" }
  if landmark_near(profile, place) is some(name) { return "{kind} near {name}" }
  if is_lifted_by_the_curve(profile, place) { "The earth's curve" } else { kind }
}

fn landmark_near(profile: Profile, place: Place) -> Text? {
  named = profile.points.filter(other => not other.name.is_blank())
  nearest = try named.min_by(other => (other.at - place.at).abs())
  if (nearest.at - place.at).abs() * landmark_reach > profile.length { return none }
  nearest.name
}

// Whether this is bare ground that's no higher than either end, on a bulge of 10 m or more. It also
// has to be within a tenth of that bulge of the lowest ground, or it's a hill in its own right.
fn is_lifted_by_the_curve(profile: Profile, place: Place) -> Bool {
  is_low = place.trees == 0 and place.ground <= min(profile.first().ground, profile.last().ground)
  bulge = physics.bulge(place.at.units, (profile.length - place.at).units, :decimal(1))
  is_level =
    profile.points.all(other => clearance.millimeters(place.ground - other.ground) <= bulge / 10)
  is_low and is_level and bulge >= 10_000
}

pub fn air_name(condition: Air) -> Text {
  if condition.name.is_blank() { "Unnamed" } else { condition.name }
}

// A share is only mentioned when it's less than the whole zone.
pub fn air(condition: Air) -> Text {
  share = if condition.share == 100 { "" } else { ", {condition.share}% of the zone" }
  "{air_name(condition)} air (k = {trimmed(condition.k.text())}{share})"
}

// A caveat for the verdict, if any air condition needs less than the whole zone.
pub fn lowered_shares(airs: [Air]) -> Text? {
  lowered = airs.filter(it => it.share < 100)
  if lowered.is_empty() { return none }
  shares = lowered.map(it => "{it.share}% of the zone in {air_name(it)} air")
  "Less than the beam's full width is checked: {shares.join(", ")}."
}

// What the verdict allows for.
pub fn allowed(it: Allowances) -> Text {
  error = "{trimmed("{it.error}")} m of survey error"
  rate = "{trimmed("{it.growth}")} m a year, up to {trimmed("{it.mature}")} m"
  growth = "{it.life.with_noun("year", "years")} of tree growth at {rate}"
  match (it.error > 0, it.growth > 0) {
    (true, true) => "Allows for {error}, and {growth}."
    (true, false) => "Allows for {error}, and no tree growth."
    (false, true) => "Allows for {growth}, and no survey error."
    (false, false) => "Takes the survey as it stands, with no error or tree growth."
  }
}

pub fn first_failure(year: Years) -> Text {
  if year == 0 { "Fails today, in year 0" } else { "First fails in year {year}" }
}

pub fn span(taken: Span) -> Text {
  if taken.from == taken.to { "{taken.from} m" } else { "{taken.from}–{taken.to} m" }
}
