import ./samples { fraction }

type Number = Int where -1 <= it <= 1100
type Space = nothing | one | two | unbreakable

table space(kind: Space) -> Str {
  :nothing     => ""
  :one         => " "
  :two         => "  "
  :unbreakable => "\u{a0}"
}

test "a fraction is taken just if its numbers and its value are in range, however it's spaced" (
  over: Number,
  under: Number,
  spaces: [Space; 4],
) {
  [a, b, c, d] = spaces.map(space) else panic("there are four")
  is_taken = 1 <= over <= 999 and 1 <= under <= 999 and 0.2 <= F64(over) / F64(under) <= 100.0
  shown = read_k("{a}{over}{b}/{c}{under}{d}").map(k => k.text())
  expect shown == if is_taken { some("{over}/{under}") } else { none }
}

test "anything else with a slash is refused" {
  for typed in ["/", "4//3", "+4/3", "4/+3", "-4/-3", "4.0/3", "4/3.", "1e1/3", "4/1 0", "4/3x"] {
    expect read_k(typed) is none
  }

  expect read_k("18446744073709551620/3") is none and CommaEntry.read("4,0/3") is none
}

test "a fraction may have leading zeros, or another script's digits" {
  expect read_k(each("04/003", "４/３", "٤/٣")) == fraction(4, 3)
}

test "what a field shows is read as the same k factor" (k: KFactor) {
  expect Entry.read(k.text())?.k == k and CommaEntry.read(k.text())?.k == k
}
