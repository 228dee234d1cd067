// Reads a k factor as it's typed. Stet only allows for the planner's own digits and decimal mark in
// a field that holds a plain number, so the same is done here.
import unicode
import ./k_factor { DecimalFactor, Factor, Fraction, KFactor }

// What a field holds. Its `read` can't ask the browser's language, so there's a second type for
// those that write a decimal comma.
pub data Entry { k: KFactor }
pub data CommaEntry { k: KFactor }

pub Entry is Shown, FromText {
  fn text(self) -> Text { @k.text() }
  fn read(text: Str) -> Entry? { Entry { k: try read_k(text) } }
}

pub CommaEntry is Shown, FromText {
  fn text(self) -> Text { @k.text() }
  fn read(text: Str) -> CommaEntry? { CommaEntry { k: try read_k(text.replace(",", ".")) } }
}

pub fn read_k(typed: Str) -> KFactor? {
  plain = in_ascii(typed)
  (before, after) = plain.cut('/')
  under = after else return :decimal(try read_decimal(unicode.trim(plain)))
  :fraction(try Fraction.of(try read_whole(before), try read_whole(under)))
}

fn read_whole(text: Str) -> Int? { unicode.trim(text).parse_digits(10) }

// A third decimal is refused even if it's a zero, since 1.000 may mean a thousand.
fn read_decimal(text: Str) -> DecimalFactor? {
  (_, after_point) = text.cut('.')
  if after_point is some(rest) and rest.size >= 3 and rest.bytes[..3].all(it => it.is_digit()) {
    return none
  }

  DecimalFactor.of(try Factor.read(text))
}

// Respells other scripts' digits, points and minus signs, and drops the marks of text direction.
fn in_ascii(typed: Str) -> Text {
  var plain = ""
  for character in typed.chars {
    match character {
      '．' | '\u{66b}' => plain.push('.')
      '−' => plain.push('-')
      '\u{200e}' | '\u{200f}' | '\u{61c}' => {}
      _ if unicode.digit_value(character) is some(digit) => plain.add("{digit}")
      else => plain.push_char(character)
    }
  }

  plain
}
