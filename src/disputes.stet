// The merchant's disputes, as disputes.csv gives them.
import csv
import time

// The fields after `opened` are the order's details. They're only copied into the letter, so they
// stay as the merchant wrote them, and are empty if they aren't known.
pub data Dispute {
  id: Text,
  network: Text,
  reason_code: Text,
  opened: time.Date,
  order: Text = "",
  order_date: Text = "",
  customer: Text = "",
  amount: Text = "",
  items: Text = "",
  shipped_to: Text = "",
  tracking: Text = "",
}

Dispute is csv.Csv

// An id such as CB/2027/1 has to fit in one name, which no other id gets.
pub fn Dispute.file_name(self) -> Text {
  claim result == @id.url_coded()
  claim result.percent_decoded(false) == some(@id.bytes)

  @id.percent_encode()
}

pub type LookupError =
  | no_id_column
  | unknown(Text)
  | listed_twice(Text)
  | differ_in_case(id: Text, other: Text)

pub LookupError is Shown {
  fn text(self) -> LogLine {
    match self {
      :no_id_column => "there is no id column"
      :unknown(id) => "there is no dispute {id}"
      :listed_twice(id) => "dispute {id} is listed more than once"
      :differ_in_case(id, other) => "the ids {id} and {other} differ only in case"
    }
  }
}

fn column_name(heading: Str) -> Text { heading.trim().lower_ascii() }

// The reader refuses a repeated name, unless it's empty. So if unused columns share a name, this
// returns the list with those names blanked.
fn without_repeated_names(source: Str) -> Text? {
  var header = csv.reader(source, ',')
  if not header.next() { return none }

  var counts = Map<Text, Int>()
  for heading in header.row { counts.increment(column_name(heading)) }

  used = csv.column_names<Dispute>()
  var repeated = List<Size>()
  for at, heading in header.row {
    name = column_name(heading)
    if not heading.is_empty() and not used.has(name) and counts.get(name) != 1 { repeated.push(at) }
  }

  // The first keeps the line breaks of them all, so that mistakes are reported on the right lines.
  first = try repeated.first()
  line_breaks = "\n".repeat(repeated.sum(at => header.row[at].count("\n")))
  changes = repeated.map(at => {
    csv.Change.set(header.row_number, at, if at == first { line_breaks } else { "" })
  })

  csv.with_changes(source, csv.Writer.for_programs(','), changes) catch csv.MissingRow(_) {
    panic("the header was just read")
  }
}

// Only the dispute's own row is converted, so a bad date in another doesn't make this one late.
pub fn find(source: Str, id: Str) -> Dispute {
  claim if succeeds { result.id == id }

  // The rest of the dispute comes from a row that has this id.
  claim before csv.Reader.decode<Dispute>(row, _) {
    row.get("id") is some(cell) and cell.trim() == id
  }

  claim if succeeds {
    last csv.Reader.decode<Dispute> returned decoded
      and result == Dispute { ..decoded, id: result.id }
  }

  options = csv.RecordOptions {
    allow_missing: ["order", "order_date", "customer", "amount", "items", "shipped_to", "tracking"],
    trim_cells: true,
  }

  renamed = without_repeated_names(source)
  var rows = csv.named_reader(renamed else source, ',')
  rows.rename_columns(column_name)
  var found: Dispute? = none, look_alike: Text? = none
  while rows.next() {
    row_id = rows.get("id") else fail LookupError.no_id_column
    if row_id.trim() != id {
      if row_id.trim().equals_no_case_ascii(id) { look_alike = row_id.trim() }
      continue
    }

    if found is not none { fail LookupError.listed_twice(id) }

    // Decoding would leave a line break at the end of the id, which would then name other files.
    found = Dispute { ..rows.decode<Dispute>(options), id }
  }

  dispute = found else fail LookupError.unknown(id)

  // On a disk that ignores case, the two would share a draft and a place in the queue.
  if look_alike is some(other) { fail LookupError.differ_in_case(id, other) }
  dispute
}
