// What the two input files have in common: CSV with named columns, and errors that give a line.
import csv
import ./units { Metres }

pub data BadInput { line: Int, problem: Text }

// One row of a file.
pub type Row { reader: read csv.Reader }

// Well-logging software writes this in place of a value that it doesn't have.
const null_value = -999.25

// Calls `handle` on each row. The header must have `columns`, and may have others. A name matches
// in any case, and with spaces in place of underscores.
pub fn each_row(text: Str, columns: [Str], handle: fn(Row) fails BadInput) {
  {
    var reader = csv.named_reader(text, ',')
    reader.rename_columns(name => name.trim().lower_ascii().replace(" ", "_"))
    for column in columns {
      if not reader.names.any(name => name == column) {
        fail BadInput { line: 1, problem: "there's no column named {column}" }
      }
    }

    while reader.next() { handle(Row { reader }) }
  } catch csv.ParseError(e) {
    fail BadInput { line: e.line, problem: "{e.kind.message()}" }
  }
}

pub fn Row.error(self, problem: Str) -> BadInput { BadInput { line: @reader.line, problem } }

pub fn Row.text(self, column: Str) -> Str {
  (@reader.get(column) else panic("each_row checks for the columns that are read")).trim()
}

// Returns none if the value is missing, and fails if it's anything else but a number.
pub fn Row.number(self, column: Str) -> F64? {
  cell = @text(column)
  if cell.is_empty() or cell.equals_no_case_ascii("nan") { return none }
  if cell.to_float() is some(number) and number.is_finite() {
    return if number == null_value { none } else { number }
  }

  fail @error("{column} isn't a number")
}

pub fn Row.metres(self, column: Str) -> Metres? {
  number = try @number(column)
  units.to_metres(number) else fail @error("{column} is beyond 100 km")
}
