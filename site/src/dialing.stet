// Which number a phone entry stands for.
import unicode

// Leaves out a label before the number, an extension or a remark after it, and the 0 of +44 (0).
pub fn dialed_number(phone: Str) -> Text? {
  rest = unicode.split_prefix_where(phone, c => not unicode.is_digit(c) and c != '+').1
  written =
    unicode.split_prefix_where(rest, c => not unicode.is_letter(c) and c is not ',' | ';' | '#').0
  number: Text = if written.starts_with("+") { written.replace("(0)", "") } else { written }
  unicode.split_where(number, c => not unicode.is_digit(c) and c is not '+' | '-').join("")
}
