// Entries are put together from numbers whose digits are known. One is plain if it has to get a
// link.

table Number       | written: Str                   | digits: Str      | is_plain: Bool {
  mobile           | "07700 900101"                 | "07700900101"    | true
  area_code        | "(020) 7946 0000"              | "02079460000"    | true
  american         | "555 010 0199"                 | "5550100199"     | true
  german           | "0151 12345678"                | "015112345678"   | true
  plus             | "+1 (555) 010 0198"            | "+15550100198"   | true
  plus_in_brackets | "(+44) 7700 900102"            | "+447700900102"  | true
  trunk_zero       | "+44 (0)7700 900103"           | "+447700900103"  | true
  double_zero      | "0044 (0) 7700 900104"         | "00447700900104" | true
  italian          | "+39 06 1234 5678"             | "+390612345678"  | true
  copied           | "\u{202a}07700 900105\u{202c}" | "07700900105"    | true
  bare_trunk_zero  | "+44 07700 900106"             | "+447700900106"  | false
  zero_in_area     | "+44 (020) 7946 0001"          | "+442079460001"  | false
  no_plus          | "44 (0)20 7946 0002"           | "+442079460002"  | false
  wide_plus        | "＋81 90 1234 5678"            | "+819012345678"  | false
  arabic_digits    | "٠٧٧٠٠ ٩٠٠١٠٧"                 | "07700900107"    | false
  letter_first     | "O7700 900108"                 | "07700900108"    | false
  letter_last      | "07700 90011O"                 | "07700900110"    | false
  spelled          | "1 800 FLOWERS"                | "18003569377"    | false
  german_slash     | "0049 171/1234567"             | "00491711234567" | false
}

table Before      | text: Str      | is_plain: Bool {
  nothing         | ""             | true
  label           | "Mob: "        | true
  long_label      | "Tél. (work) " | true
  extension       | "Ext 204, "    | false
  short_extension | "x204 "        | false
  room            | "Room 12: "    | false
  numbered        | "Mob 2: "      | false
}

table After        | text: Str        | is_plain: Bool {
  nothing          | ""               | true
  extension        | " ext. 12"       | true
  joined_extension | "x12"            | true
  pause            | ", 5"            | true
  remark           | " (Mon-Fri 9-5)" | true
  hours            | " (9-5)"         | false
  hours_in_words   | " 9 to 5"        | false
  next_line        | "/2"             | false
  bare_extension   | " 204"           | false
}

fn dialed(entry: Str) -> Text? { dialed_number(entry)?.replace("-", "") }

test "whatever is written around a number, it's dialed whole or not at all" (
  before: Before,
  number: Number,
  after: After,
) {
  gap = each(" ", "\u{a0}", "-", "\u{2011}", ".")
  found = dialed("{before.text}{number.written.replace(" ", gap)}{after.text}")
  if before.is_plain and number.is_plain and after.is_plain { expect found is not none }
  expect found is none or found == number.digits
}

test "of two numbers, one is dialed or neither" (first: Number, second: Number) {
  between = each("", " ", " / ", ", ", "; ", " or ", " & ", " - ", "\n", "\t")
  found = dialed("{first.written}{between}{second.written}")
  expect found is none or found == first.digits or found == second.digits
}

test "a short number is dialed only if it's all that the entry says" {
  for entry in ["204", "x204", "Ext. 204", "Work extension 204"] { expect dialed(entry) == "204" }
  for entry in ["Room 204", "204 205", "204/205", "204, 205", "*204#", "+44", "+", "none"] {
    expect dialed(entry) is none
  }
}
