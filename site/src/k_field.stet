// The field for a k factor.
import browser
import ./figures
import ./k_entry { CommaEntry, Entry }
import ./k_factor { KFactor }

var has_decimal_comma = writes_decimal_comma()

fn writes_decimal_comma() -> Bool {
  // Some browsers give a language that they then refuse, such as "en-US@posix".
  numbers = NumberFormat(navigator.language) catch _ { return false }
  numbers.format(1.5).has(',')
}

pub view KField(label: Str, k: KFactor, on.enter: KFactor) {
  if @has_decimal_comma {
    <input
      aria-label={label}
      value={CommaEntry { k }}
      on.mount={prepare(element)}
      on.change={on.enter(value.k)}
    />
  } else {
    <input
      aria-label={label}
      value={Entry { k }}
      on.mount={prepare(element)}
      on.change={on.enter(value.k)}
    />
  }
}

fn prepare(element: HTMLElement) {
  element.input_mode = "decimal"
  figures.explain(element, :k_factor)
}
