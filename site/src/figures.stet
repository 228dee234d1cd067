// What each field for a figure takes, in the planner's words.
import browser

pub table Figure | takes: Str {
  frequency      | "Enter from 0.1 to 100 GHz, with up to three decimals."
  length         | "Enter from 0.2 to 150 km, with up to three decimals."
  k_factor       | "Enter from 0.2 to 100, with up to two decimals, or as a fraction such as 4/3, of whole numbers from 1 to 999."
  share          | "Enter a whole percentage from 1 to 100."
  height         | "Enter whole meters from 1 to 500."
  price          | "Enter whole dollars from 0 to 1000000."
  distance       | "Enter from 0 to the path's length in km, with up to three decimals."
  ground         | "Enter from -500 to 9000 m, with up to one decimal."
  trees          | "Enter from 0 to 500 m, with up to one decimal."
  error          | "Enter from 0 to 50 m, with up to one decimal."
  growth         | "Enter from 0 to 5 m a year, with up to two decimals."
  mature         | "Enter from 1 to 500 m, with up to one decimal."
  life           | "Enter whole years from 0 to 100."
}

// Has a field say what it takes when it's pointed at, and when it refuses an entry. The type of its
// value still decides what's refused.
pub fn explain(element: HTMLElement, figure: Figure) {
  input = element.as<HTMLInputElement>() else panic("a figure is typed in an input")
  input.title = figure.takes
  input.on_change(_ => reword(input, figure))
  input.on_blur(_ => reword(input, figure))
  input.on_invalid(_ => reword(input, figure))
}

// Stet marks a refused entry as invalid, and shows its message. One that says something is kept.
fn reword(input: HTMLInputElement, figure: Figure) {
  message = input.validation_message
  if message.is_empty() or message.contains(figure.takes) { return }
  input.set_custom_validity("{message.replace("This isn't valid.", "")} {figure.takes}".trim())
}

// Takes the focus from a field, which then keeps its entry or says why it can't.
pub action leave_field() {
  overlap if running

  input = document.active_element?.as<HTMLInputElement>() else return
  input.blur()

  // Stet only reads the entry once this handler is over, which is too late for its notice of a
  // refusal. Leaving the field again brings that.
  await next_draw()
  if input.validation_message.is_empty() { return }
  input.focus(prevent_scroll: true)
  input.blur()
}

// Has a press on a chart leave the field before the chart hears of it. A mouse does that by itself,
// but a finger that drags doesn't move the focus.
pub fn take_entry_first(chart: Element) { chart.on_pointerdown(_ => leave_field(), capture: true) }
