// Reads a figure from a grid's cell. The page's other fields have Stet read theirs, and a grid
// doesn't, so this takes the same spellings.
import fields
import unicode

// The digits may be in any script. A comma is the point if that's the reader's `decimal_mark`, and
// otherwise it may stand between thousands.
pub fn read_figure<F: fields.Fields + Owned>(text: Str, decimal_mark: Str) -> F? {
  var latin = ""
  for char in unicode.trim(text).chars {
    if unicode.digit_value(char) is some(digit) {
      latin.add("{digit}")
    } else {
      latin.push_char(char)
    }
  }

  plain = if decimal_mark == "," { latin.replace(",", ".") } else { try ungrouped(latin) }
  fields.read_one<F>(plain, input => F.get_whole(edit input))
}

// A comma anywhere else may be meant as a point, so 3,5 and 0,200 are refused.
fn ungrouped(text: Str) -> Text? {
  if not text.has(',') { return text }
  (whole, fraction) = text.trim_prefix("+").cut('.')
  digits = whole.replace(",", "")
  if (try digits.parse_digits(10)).with_commas() != whole { return none }
  "{digits}.{fraction else ""}"
}
