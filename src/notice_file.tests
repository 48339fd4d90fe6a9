import ./samples { Drawn, arrivals_of, header }

test "each kind of notice is read, in order of arrival" {
  arrivals = parse(
    header + """
      1970-01-09,1970-01-02,p1,E1,withdrawal,,,
      1970-01-03,1970-01-01,p1,S1,suspension,1970-01-05,1970-01-05,
      1970-01-03,1970-01-03,p1,E1,engagement,1970-01-04,,"Smith, Jo"
      1970-01-01,1970-01-01,p2,S1,hold,1970-01-01,1970-01-02,
      """
  ).arrivals
  expect arrivals.map(notice => notice.content) == [
    :hold(Period { first: 0, last: 1 }),
    :suspension(Period { first: 4, last: 4 }),
    :engagement(Period { first: 3, last: none }, "Smith, Jo"),
    :withdrawal,
  ]
  expect arrivals[3]
    == Notice { received: 8, written: 1, person: "p1", record: "E1", content: :withdrawal }
}

test "a notice that makes no sense is refused, with its line" {
  (row, problem) = each(
    ("2026-01-01,2026-01-02,p,H,hold,2026-01-01,,", Problem.received_too_soon),
    ("2026-01-01,2026-01-01,p,H,hold,,2026-01-01,", Problem.no_first_day),
    ("2026-01-01,2026-01-01,p,H,hold,2026-01-02,2026-01-01,", Problem.ends_too_soon),
    ("2026-01-01,2026-01-01,p,E,engagement,2026-01-01,, ", Problem.no_name),
    ("2026-01-01,2026-01-01,p,H,withdrawal,,2026-03-01,", Problem.dated_withdrawal),
    ("2026-01-01,2026-01-01,p,H,withdrawal,2026-03-01,,", Problem.dated_withdrawal),
    ("2026-01-01,2026-01-01,p,H,suspension,2026-01-01,,", Problem.kind_changed),
  )
  text = "{header}2026-01-01,2026-01-01,p,H,hold,2026-01-01,,\n{row}"
  expect parse(text) fails BadNotice { line: 3, .. }
  _ = parse(text) catch BadNotice(bad) { expect bad.problem == problem }
}

test "a bad cell or a missing column is refused" {
  expect parse("{header}2026-02-30,2026-01-01,p,H,withdrawal,,,") fails csv.RecordError {
    column: "received",
    line: 2,
    ..,
  }

  expect parse("{header}2026-01-01,2026-01-01,p ,H,withdrawal,,,") fails csv.RecordError {
    column: "person",
    line: 2,
    ..,
  }

  expect parse(header.replace("last", "end")) fails csv.RecordError { column: "last", .. }
  expect parse("") fails csv.RecordError { column: "received", .. }
  expect parse(header).arrivals.is_empty()
}

test "what's written reads back the same" (drawn: List<Drawn>) {
  arrivals = arrivals_of(drawn)
  expect parse(format(arrivals)).arrivals == arrivals
}

// The people whose notices are read, or else why the file is refused.
fn outcome(rows: [List<Text>], blank_lines: Size, ending: Str) -> Text {
  text = rows.map(cells => ending.repeat(blank_lines) + cells.join(",") + ending).join("")
  contents = parse(text) catch e { return "{e}" }
  contents.arrivals.map(notice => "{notice.person}").join(" ")
}

// A header and three notices, with an extra column at each end.
const sheet = [
  "office,received,written,person,record,kind,first,last,name,note",
  "north,2026-01-01,2026-01-01,ann,E,engagement,2026-01-01,,Ann Wu,agency",
  "north,2026-01-02,2026-01-02,bob,S,suspension,2026-01-02,,,",
  "south,2026-01-03,2026-01-03,cy,E,withdrawal,,,,urgent",
].map(line => line.split(',').map(cell => "{cell}"))

test "wherever a pair of quotes falls, no row is read as part of another" {
  (blank_lines, ending) = (each(0, 2), each("\n", "\r\n"))
  opening_row = each(0..sheet.size)
  line = (opening_row + 1) * (blank_lines + 1)
  for opening_column, cell in sheet[opening_row] {
    var rows = copy sheet
    rows[opening_row][opening_column] = "\"{cell}\""
    expect outcome(rows, blank_lines, ending) == "ann bob cy"

    for closing_row in opening_row + 1..sheet.size {
      for closing_column in 0..sheet[closing_row].size {
        rows = copy sheet
        rows[opening_row][opening_column] = "\"{cell}"
        rows[closing_row][closing_column] += "\""
        expect outcome(rows, blank_lines, ending)
          == "line {line}: a cell has a line break: check its quotes"
      }
    }
  }
}

test "any line break in any cell is refused, with the line where its row starts" {
  broken = each("\"a\nb\"", "\"a\r\nb\"", "\"a\rb\"", "\"\n\"", "a\rb")
  ending = each("\n", "\r\n")
  for row, cells in sheet {
    for column in 0..cells.size {
      var rows = copy sheet
      rows[row][column] = broken
      expect outcome(rows, 0, ending) == "line {row + 1}: a cell has a line break: check its quotes"
    }
  }
}

test "a file that isn't CSV is refused for that" {
  expect outcome(sheet, 0, "\r")
    == "a CR isn't followed by an LF, on line 1 (a line has to end in LF or CRLF)"

  var rows = copy sheet
  rows[1][0] = "\"north"
  expect outcome(rows, 0, "\n") == "a quote isn't closed, on line 2"
}
