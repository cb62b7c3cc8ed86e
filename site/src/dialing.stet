// Which number a phone entry stands for. README.md says which entries have one.
import unicode

// An entry is a label, a number and a remark. This returns the number's digits, with any plus and
// hyphens, or none if it would be a guess.
pub fn dialed_number(phone: Str) -> Text? {
  // A number that's copied from an address book has marks around it that don't show.
  entry = unicode.split_where(phone, unicode.is_default_ignorable).join("")
  (label, rest) =
    unicode.split_prefix_where(entry, c => unicode.is_letter(c) or is_gap(c) or c is ':' | '/')
  (run, remark) = unicode.split_prefix_where(rest, c => c.is_digit() or is_gap(c) or c == '+')
  written = unicode.split_suffix_where(run, is_gap).0
  if not stands_apart(label, run, remark) { return none }

  is_extension =
    is_extension_word(last_word(unicode.trim_where(label, c => not unicode.is_letter(c))))
  if is_extension or digit_groups(written).join("").size < 7 {
    is_all_it_says = (label.is_blank() or is_extension) and remark.is_empty()
    return if is_all_it_says and written.parse_digits(10) is not none { written } else { none }
  }

  number = try whole_number(written)
  unicode.split_where(number, c => not c.is_digit() and c is not '+' | '-').join("")
}

// Whether the digits can't go on into what's beside them, as with an O for a 0, or a slash.
fn stands_apart(label: Str, run: Str, remark: Str) -> Bool {
  touching_before = last_word(label)
  word_after = unicode.split_prefix_where(remark, unicode.is_letter).0
  if not touching_before.is_empty() and not is_extension_word(touching_before) { return false }
  if word_after.is_empty() { return remark.is_empty() or remark[0] is ',' | ';' | '#' }
  is_extension_word(word_after) or not unicode.split_suffix_where(run, is_gap).1.is_empty()
}

// Returns it without the 0 of +44 (0), or none if it may have other digits with it.
fn whole_number(written: Str) -> Text? {
  // Digits at the end that are in brackets or by themselves may be a remark's.
  ends_in_brackets = written.cut_last('(').1 is some(last) and not last.has(')')
  if ends_in_brackets or digit_groups(written).last()?.size == 1 { return none }
  if written[1..].has('+') { return none }

  abroad = (written.strip_prefix("+") else written.strip_prefix("00")) else {
    most = if written.starts_with("0") { 12 } else { 11 }
    fits = digit_groups(written).join("").size <= most and not written.contains("(0)")
    return if fits { written } else { none }
  }

  // A 0 after a country's code is usually one to leave out, but Italy's is dialed.
  groups = digit_groups(abroad.replace("(0)", ""))
  has_stray_zero =
    groups is [code, next, ..] and code.size <= 3 and code != "39" and next.starts_with("0")
  if has_stray_zero or groups.join("").size > 13 { return none }
  written.replace("(0)", "")
}

fn digit_groups(text: Str) -> List<Text> {
  unicode
    .split_where(text, c => not c.is_digit())
    .filter(it => not it.is_empty())
    .map(it => Text(it))
}

// This is empty unless the text ends in a letter.
fn last_word(text: Str) -> Str { unicode.split_suffix_where(text, unicode.is_letter).1 }

fn is_gap(c: Char) -> Bool {
  c is '.' | '(' | ')' or unicode.category(c) is :space_separator | :dash_punctuation
}

fn is_extension_word(word: Str) -> Bool { word.lower_ascii() is "x" | "ext" | "extn" | "extension" }
