// The merchant's disputes, as disputes.csv gives them.
import csv
import io
import time
import ./calendar
import ./drafts

pub const file: Path = "disputes.csv"

// The fields after `opened` are the order's details. They're only copied into the letter, so they
// stay as the merchant wrote them, and are empty if they aren't known.
pub data Dispute {
  id: Text,
  network: Text,
  reason_code: Text,
  opened: time.Date,
  order: Text = "",
  order_date: Text = "",
  customer: Text = "",
  amount: Text = "",
  items: Text = "",
  shipped_to: Text = "",
  tracking: Text = "",
}

Dispute is csv.Csv

// An id such as CB/2027/1 has to fit in one name, which no other id gets.
pub fn Dispute.file_name(self) -> Text {
  claim result == @id.url_coded()
  claim result.percent_decoded(false) == some(@id.bytes)

  @id.percent_encode()
}

// All that can be wrong with disputes.csv, or with the row that the clerk has named.
pub type Mistake =
  | unreadable(io.Error)
  | not_csv(csv.ParseError)
  | bad_cell(csv.RecordError)
  | no_id_column
  | unknown(Text)
  | listed_twice(Text)
  | differ_in_case(id: Text, other: Text)
  | unusable_id(Text)
  | opens_after_tomorrow(id: Text, opened: time.Date)

pub fn Mistake.message(self) -> Text {
  match self {
    :unreadable(cause) => cause.unquoted()
    :not_csv(cause) => "{file}: {cause}"
    :bad_cell(cause) => "{file}: {cause}"
    :no_id_column => in_file("there is no id column")
    :unknown(id) => in_file("there is no dispute {id}")
    :listed_twice(id) => in_file("dispute {id} is listed more than once")
    :differ_in_case(id, other) => in_file("the ids {id} and {other} differ only in case")
    :unusable_id(id) => "{file} has an id that can't be used: \"{id}\""
    :opens_after_tomorrow(id, opened) =>
      "{file}: dispute {id} has the opening date {opened}, which is after tomorrow"
  }
}

// A LogLine puts quotes around an id that isn't one plain word.
fn in_file(mistake: LogLine) -> Text { "{file}: {mistake}" }

fn detail_columns() -> List<Text> {
  var columns = csv.column_names<Dispute>()
  opened = columns.find("opened") else panic("that's one of the fields")
  columns.split_off(opened + 1)
}

fn column_name(heading: Str) -> Text { heading.trim().lower_ascii() }

// Returns the changes that blank the names of unused columns which share one.
fn blanks_for_repeated_names(source: Str) -> List<csv.Change> {
  var header = csv.reader(source, ',')
  if not header.next() { return [] }

  var counts = Map<Text, Int>()
  for heading in header.row { counts.increment(column_name(heading)) }

  used = csv.column_names<Dispute>()
  var repeated = List<Size>()
  for at, heading in header.row {
    name = column_name(heading)
    if not heading.is_empty() and not used.has(name) and counts.get(name) != 1 { repeated.push(at) }
  }

  // The first keeps the line breaks of them all, so that mistakes are reported on the right lines.
  line_breaks = "\n".repeat(repeated.sum(at => header.row[at].count("\n")))
  repeated.map(at => {
    csv.Change.set(header.row_number, at, if at == repeated[0] { line_breaks } else { "" })
  })
}

// The reader refuses a repeated name, unless it's empty.
fn without_repeated_names(take source: Text) -> Text {
  blanks = blanks_for_repeated_names(source)
  if blanks.is_empty() { return source }

  csv.with_changes(source, csv.Writer.for_programs(','), blanks) catch csv.MissingRow(_) {
    panic("the header was just read")
  }
}

// Only the dispute's own row is converted, so a bad date in another doesn't make this one late.
pub fn find(take source: Text, id: Str) -> Dispute {
  claim if succeeds { result.id == id }

  // The rest of the dispute comes from a row that has this id.
  claim before csv.Reader.decode<Dispute>(row, _) {
    row.get("id") is some(cell) and cell.trim() == id
  }

  claim if succeeds {
    last csv.Reader.decode<Dispute> returned decoded
      and result == Dispute { ..decoded, id: result.id }
  }

  details = detail_columns()
  allow_missing = details.map(name => name[..])
  options = csv.RecordOptions { allow_missing, trim_cells: true }

  readable = without_repeated_names(source)
  var rows = csv.named_reader(readable, ',')
  rows.rename_columns(column_name)
  var found: Dispute? = none, look_alike: Text? = none
  while rows.next() {
    row_id = rows.get("id") else fail Mistake.no_id_column
    if row_id.trim() != id {
      if row_id.trim().equals_no_case_ascii(id) { look_alike = row_id.trim() }
      continue
    }

    if found is not none { fail Mistake.listed_twice(id) }

    // Decoding would leave a line break at the end of the id, which would then name other files.
    found = Dispute { ..rows.decode<Dispute>(options), id }
  }

  dispute = found else fail Mistake.unknown(id)

  // On a disk that ignores case, the two would share a draft and a place in the queue.
  if look_alike is some(other) { fail Mistake.differ_in_case(id, other) }
  dispute
}

// Reads the dispute from disputes.csv.
pub fn load(id: Str) -> Dispute {
  source = io.read_text(file) catch e { fail Mistake.unreadable(e) }
  dispute = find(source, id) catch e {
    fail match e {
      csv.ParseError(cause) => Mistake.not_csv(cause)
      csv.RecordError(cause) => Mistake.bad_cell(cause)
      Mistake(mistake) => mistake
    }
  }

  // An id such as .. can't name a folder, and the disk would refuse it as if it were at fault.
  if not drafts.path(dispute).is_valid() { fail Mistake.unusable_id(id) }

  // A mistyped year would remove the deadline. A network's calendar may be a day ahead of ours.
  if time.days_between(calendar.today(), dispute.opened) > 1 {
    fail Mistake.opens_after_tomorrow(id, dispute.opened)
  }

  dispute
}
