// Finds a line break in a cell. CSV lets a quoted cell span lines, so two stray quotes would
// swallow the rows between them.
import csv

// The line on which the first row with such a cell starts. This looks at the header too, and at
// rows of any length, as far as the text is valid CSV.
pub fn find_in_cells(text: Str) -> Int? {
  if not may_have_broken_cell(text) { return none }  // This saves parsing a good file twice.

  var rows = csv.reader(text, ',')
  loop {
    has_row = rows.next() catch e {
      // A lone CR is in an unquoted cell, unless it's how the file ends its lines.
      return if e.kind == :bare_cr and text.has('\n') { e.line } else { none }
    }

    if not has_row { return none }
    if rows.row.any(cell => cell.has('\n') or cell.has('\r')) { return rows.line }
  }
}

// Valid CSV has its quotes in pairs: around a cell, or doubled inside one. So a cell can only run
// past the end of a line that has an odd number of them, and any other break in a cell is a CR
// before the line's end. A misplaced quote can even up the count, but the CSV reader refuses that.
fn may_have_broken_cell(text: Str) -> Bool {
  text.split('\n').any(line => line.count("\"") % 2 == 1 or line.trim_suffix("\r").has('\r'))
}
