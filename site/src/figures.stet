// What each field for a figure takes, in the planner's words.
//
// A range is set by the constants beside its type, and the words here and in survey.stet follow
// those. A field never shows a message of the type's own, so only the two types that the table
// refuses have one. The tests, some claims and README.md write the ranges out again on purpose, so
// figures.tests fails if one changes.
import browser
import ./allowances { Hundredths, max_error, max_growth, max_mature, max_years, min_mature }
import ./k_factor { Factor, max_k, max_term, min_k }
import ./link { max_share, min_share }
import ./mast { max_height, max_price }
import ./physics { Gigahertz, max_gigahertz, max_path_km, min_gigahertz }
import ./profile { Kilometers, Tenths, max_ground, max_trees, min_ground, min_path_km }

pub table Figure | takes: Str {
  frequency      | "Enter from {min_gigahertz} to {max_gigahertz} GHz, {up_to(Gigahertz.places)}."
  length         | "Enter from {min_path_km} to {max_path_km} km, {up_to(Kilometers.places)}."
  k_factor       | "Enter from {min_k} to {max_k}, {up_to(Factor.places)}, or as a fraction such as 4/3, of whole numbers from 1 to {max_term}."
  share          | "Enter a whole percentage from {min_share} to {max_share}."
  height         | "Enter whole meters from 1 to {max_height}."
  price          | "Enter whole dollars from 0 to {max_price}."
  distance       | "Enter from 0 to the path's length in km, {up_to(Kilometers.places)}."
  ground         | "Enter from {min_ground} to {max_ground} m, {up_to(Tenths.places)}."
  trees          | "Enter from 0 to {max_trees} m, {up_to(Tenths.places)}."
  error          | "Enter from 0 to {max_error} m, {up_to(Tenths.places)}."
  growth         | "Enter from 0 to {max_growth} m a year, {up_to(Hundredths.places)}."
  mature         | "Enter from {min_mature} to {max_mature} m, {up_to(Tenths.places)}."
  life           | "Enter whole years from 0 to {max_years}."
}

fn up_to(decimals: Int) -> Text {
  "with up to {["one decimal", "two decimals", "three decimals"][decimals - 1]}"
}

// Has a field say what it takes when it's pointed at, and when it refuses an entry. The type of its
// value still decides what's refused.
pub fn explain(element: HTMLElement, figure: Figure) {
  input = element.as<HTMLInputElement>() else panic("a figure is typed in an input")
  input.title = figure.takes
  input.on_change(_ => reword(input, figure))
  input.on_blur(_ => reword(input, figure))
  input.on_invalid(_ => reword(input, figure))
}

// Stet marks a refused entry as invalid, and shows its message. One that says something is kept.
fn reword(input: HTMLInputElement, figure: Figure) {
  message = input.validation_message
  if message.is_empty() or message.contains(figure.takes) { return }
  input.set_custom_validity("{message.replace("This isn't valid.", "")} {figure.takes}".trim())
}
