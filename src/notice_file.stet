// Notices as CSV. README.md describes the columns.
import csv
import time
import ./line_breaks
import ./notices { Content, Id, Notice, Period, date_of }
import ./strays

type Kind = engagement | suspension | hold | withdrawal

data Row {
  received: time.Date,
  written: time.Date,
  person: Id,
  record: Id,
  kind: Kind,
  first: time.Date?,
  last: time.Date?,
  name: Text,
}

Row is csv.Csv

pub table Problem   | message: Str {
  line_break        | "a cell has a line break: check its quotes"
  received_too_soon | "it's received before it's written"
  no_first_day      | "it needs a first day"
  ends_too_soon     | "its last day is before its first"
  no_name           | "an engagement needs the person's name"
  dated_withdrawal  | "a withdrawal has no first or last day: to end a record, send it again"
  kind_changed      | "another notice gives this record a different kind"
}

pub data BadNotice { line: Int, problem: Problem }

BadNotice is Shown {
  fn text(self) -> Text { "line {@line}: {@problem.message}" }
}

// A notice that has nothing to act on. It's among the arrivals all the same.
pub data Warning { line: Int, notice: Notice }

pub Warning is Shown {
  fn text(self) -> Text {
    Notice { record, person, content, .. } = @notice
    "line {@line}: " + match content {
      :withdrawal => "the withdrawal of {record} for {person} cancels nothing"
      :suspension(_) => "the suspension {record} is for {person}, who has no engagement"
      :hold(_) => "the hold {record} is for {person}, who has no engagement"
      :engagement(_, _) => panic("`strays.find` is proved never to find an engagement")
    }
  }
}

pub data Contents {
  arrivals: List<Notice>,   // in order of arrival, and those of one day in the file's order
  warnings: List<Warning>,  // in the file's order
}

pub fn parse(text: Str) -> Contents {
  var rows = open_rows(text), listing = Listing {}
  while rows.next() {
    row = rows.decode<Row>()
    listing.add(row, rows.line) catch problem { fail BadNotice { line: rows.line, problem } }
  }

  listing.into_contents()
}

// Checks what has to be true of the whole file before any row is read.
fn open_rows(text: Str) -> csv.Reader {
  if line_breaks.find_in_cells(text) is some(line) { fail BadNotice { line, problem: :line_break } }

  rows = csv.named_reader(text, ',')
  for column in csv.column_names<Row>() {
    if not rows.names.has(column) {
      fail csv.RecordError { column, line: 1, message: "the header doesn't have this column" }
    }
  }

  rows
}

// The notices that have been read so far, in the file's order.
type Listing {
  notices: List<Notice> = [],
  lines: List<Int> = [],               // the line of each notice
  kinds: Map<(Id, Id), Kind> = Map(),  // by person and record
}

fn Listing.add(edit self, row: Row, line: Int) {
  notice = row.notice()
  @keep_kind(row)
  @notices.push(notice)
  @lines.push(line)
}

// A record keeps its kind, or a suspension that reused an engagement's id would silently replace
// it.
fn Listing.keep_kind(edit self, row: Row) {
  if row.kind == :withdrawal { return }
  first_kind = @kinds.get_or_insert((row.person, row.record), row.kind)
  if row.kind != first_kind { fail Problem.kind_changed }
}

// Taking the listing lets its notices be sorted without a copy.
fn Listing.into_contents(take self) -> Contents {
  warnings = strays.find(@notices).map(at => Warning { line: @lines[at], notice: @notices[at] })
  @notices.sort_by(notice => notice.received)
  Contents { arrivals: @notices, warnings }
}

fn Row.period(self) -> Period {
  first = @first else fail Problem.no_first_day
  last = @last.map(date => date.day_number())
  if last is some(day) and day < first.day_number() { fail Problem.ends_too_soon }
  Period { first: first.day_number(), last }
}

fn Row.content(self) -> Content {
  match @kind {
    :engagement if @name.is_blank() => fail Problem.no_name
    :engagement => :engagement(@period(), @name)
    :suspension => :suspension(@period())
    :hold => :hold(@period())
    :withdrawal if @first is none and @last is none => :withdrawal
    :withdrawal => fail Problem.dated_withdrawal
  }
}

fn Row.notice(self) -> Notice {
  if @received < @written { fail Problem.received_too_soon }

  Notice {
    received: @received.day_number(),
    written: @written.day_number(),
    person: @person,
    record: @record,
    content: @content(),
  }
}

fn Row.of(notice: Notice) -> Row {
  (kind, name): (Kind, Text) = match notice.content {
    :engagement(_, full_name) => (:engagement, full_name)
    :suspension(_) => (:suspension, "")
    :hold(_) => (:hold, "")
    :withdrawal => (:withdrawal, "")
  }

  period = notice.content.period()
  Row {
    received: date_of(notice.received),
    written: date_of(notice.written),
    person: notice.person,
    record: notice.record,
    kind,
    first: period.map(days => date_of(days.first)),
    last: period?.last.map(day => date_of(day)),
    name,
  }
}

pub fn format(arrivals: [Notice]) -> Text {
  var sheet = csv.Writer.for_programs(',', line_ending: :lf)
  sheet.write_header<Row>()
  for notice in arrivals { sheet.write_record(Row.of(notice)) }
  sheet.take_text()
}
