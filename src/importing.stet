// What the two imports share, which is reading rows that come from a spreadsheet. staff_import.stet
// and away_import.stet each say what their own heading and rows look like, and `Target` has the
// other ways in which they differ.
import calls { CallError }
import csv

pub data Added { added: Int, already_listed: Int }

// A stray quote mark makes a cell run over several lines, and take in other people's rows. The
// staff list would miss that in a department or in a column that it doesn't read. The away list
// checks every cell of an entry, so it can allow such cells.
pub table Target | allows_line_breaks: Bool | nothing_added: Str {
  staff_list     | false                    | "Nobody was added."
  away_list      | true                     | "Nothing was added."
}

// It's read a row at a time, so that a refusal is about the first line that's wrong.
pub type Sheet {
  target: Target,
  reader: csv.Reader,
  heading: List<Text> = [],
  has_entries: Bool = false,
}

pub fn Sheet.new(text: Str, target: Target) -> Sheet {
  Sheet { target, reader: csv.reader(text, separator_of(text)) }
}

// Cells that are copied from a spreadsheet have tabs between them.
fn separator_of(text: Str) -> csv.Separator {
  first_line = text.trim().cut('\n').0
  if first_line.has('\t') { '\t' } else if first_line.has(';') { ';' } else { ',' }
}

// Moves to the next row that's neither blank nor a heading, and returns whether there is one. Only
// a row before the first entry can be a heading, and a sheet with no entries is refused.
pub fn Sheet.next_entry(edit self, is_heading: fn(Sheet) -> Bool) -> Bool {
  while @next_row() {
    if @reader.row.all(it => it.is_blank()) { continue }
    if @has_entries or not is_heading(self) {
      @has_entries = true
      return true
    }

    // Even where line breaks are allowed, nothing would notice if a heading had taken in an entry.
    if @reader.row.any(it => runs_on(it) and has_digits(it)) { fail @refusal(run_on_advice) }
    @heading = @reader.row
  }

  if not @has_entries { fail calls.invalid("Paste at least one person's row.") }
  false
}

// The first cell that runs on begins on its row's first line, which is the one that's named.
fn Sheet.next_row(edit self) -> Bool {
  needs_single_lines = not @target.allows_line_breaks
  has_row = @reader.next() catch e {
    has_run_on = e.kind is :unclosed_quote or e.line > @reader.line
    if needs_single_lines and has_run_on { fail @refusal(run_on_advice) }
    fail calls.invalid("Those rows can't be read: {e}")
  }

  if needs_single_lines and has_row and @reader.row.any(runs_on) { fail @refusal(run_on_advice) }
  has_row
}

fn runs_on(cell: Str) -> Bool { cell.has('\n') or cell.has('\r') }

const run_on_advice = "a cell can't be read, because it runs past the end of that line. Check its quote marks, and write out anything that a ditto mark stands for."

pub fn has_digits(text: Str) -> Bool { text.bytes.any(it => it.is_digit()) }

// Columns count from 0, and a cell that isn't there is empty.
pub fn Sheet.cell(self, column: Int) -> Text { trimmed(@reader.row, column) }
pub fn Sheet.heading_of(self, column: Int) -> Text { trimmed(@heading, column) }
pub fn Sheet.cells_from(self, column: Int) -> [Text] { @reader.row[column..] }

fn trimmed(cells: [Text], column: Int) -> Text { cells.get(column)?.trim() else "" }

// Refuses the whole sheet for a problem with the current row.
pub fn Sheet.refusal(self, problem: Str) -> CallError {
  calls.invalid("Line {@reader.line}: {problem} {@target.nothing_added}")
}
