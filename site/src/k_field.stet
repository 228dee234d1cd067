// The field for a k factor. It has no inputmode, since a phone's keypad for numbers has no slash.
import browser
import ./figures
import ./k_entry { CommaEntry, Entry, read_k }
import ./k_factor { KFactor }

var has_decimal_comma = writes_decimal_comma()

fn writes_decimal_comma() -> Bool {
  // Some browsers give a language that they then refuse, such as "en-US@posix".
  numbers = NumberFormat(navigator.language) catch _ { return false }
  numbers.format(1.5).has(',')
}

pub view KField(label: Str, k: KFactor, on.enter: KFactor) {
  if @has_decimal_comma {
    <input
      aria-label={label}
      value={CommaEntry { k }}
      on.mount={prepare(element)}
      on.change={on.enter(value.k)}
    />
  } else {
    <input
      aria-label={label}
      value={Entry { k }}
      on.mount={prepare(element)}
      on.change={on.enter(value.k)}
    />
  }
}

fn prepare(element: HTMLElement) {
  figures.explain(element, :k_factor)
  input = element.as<HTMLInputElement>() else panic("a k factor is typed in an input")
  input.on_change(_ => tidy(input))
}

// Stet leaves an entry as it was typed, but a fraction is shown without its spaces.
fn tidy(input: HTMLInputElement) {
  if read_k(input.value) is some(k) and k is :fraction(_) { input.value = k.text() }
}
