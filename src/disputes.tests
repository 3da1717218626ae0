const header = "id,network,reason_code,opened"

test "a dispute is found among others, with the details that are known" {
  source = "\u{feff}ID, Network,reason_code,opened,customer,private_note\r\n"
    + "D1,red,13.1,not a date,,\r\n"
    + "D2 , red,13.10,2027-01-05,\"Lee, Ann\",rude\r\n"
  expect find(source, "D2") == Dispute {
    id: "D2",
    network: "red",
    reason_code: "13.10",
    opened: time.Date { year: 2027, month: 1, day: 5 },
    customer: "Lee, Ann",
  }
}

test "a dispute has to be listed exactly once" {
  source = "{header}\nD1,red,1,2027-01-05\nD1,red,1,2027-02-05\n"
  expect find(source, "D") fails Mistake.unknown("D")
  expect find(source, "D1") fails Mistake.listed_twice("D1")
  expect find("case,network\nD1,red\n", "D1") fails Mistake.no_id_column
}

test "an opening date is never guessed" {
  opened = each("", "2027-02-30", "01/05/2027")
  expect find("{header}\nD1,red,1,{opened}\n", "D1") fails csv.RecordError { column: "opened", .. }
  expect find("id,network,reason_code\nD1,red,1\n", "D1") fails csv.RecordError { .. }
}

test "a line break after an id isn't part of it" {
  expect find("{header}\n\"D1\n\",red,1,2027-01-05\n", "D1").id == "D1"
}

table Id | text: Str {
  plain  | "D1"
  longer | "D10"
  lower  | "d1"
}

data Row { id: Id, is_padded: Bool }

test "a dispute is the one row that has its id" (rows: List<Row>, wanted: Id) {
  var source = "{header}\n", matches = List<Int>()
  for at, row in rows {
    padding = if row.is_padded { " \t" } else { "" }
    source.add("{padding}{row.id.text}{padding},net{at},code{at},2027-01-05\n")
    if row.id == wanted { matches.push(at) }
  }

  look_alike: Id? = match wanted {
    :plain => :lower
    :lower => :plain
    :longer => none
  }

  match matches {
    [] => expect find(source, wanted.text) fails Mistake.unknown(_)
    [_] if look_alike is some(other) and rows.any(row => row.id == other) =>
      expect find(source, wanted.text) fails Mistake.differ_in_case(wanted.text, other.text)
    [at] => {
      found = find(source, wanted.text)
      expect found.network == "net{at}" and found.reason_code == "code{at}"
    }
    else => expect find(source, wanted.text) fails Mistake.listed_twice(_)
  }
}

// Some of these differ in the case of A to Z, of another letter, or of a file name's escape.
table Spelling | id: Str {
  upper        | "AZ/é"
  lower        | "az/é"
  mixed        | "aZ/é"
  accented     | "AZ/É"
  escaped      | "AZ%2fé"
  bracket      | "A["
  brace        | "A\{"
}

fn folded_file_name(id: Str) -> Text {
  opened = time.Date { year: 2027, month: 1, day: 5 }
  Dispute { id, network: "red", reason_code: "1", opened }.file_name().lower_ascii()
}

test "a dispute is found just if no other row would share its files on a disk that ignores case" (
  listed: List<Spelling>,
  wanted: Spelling,
) {
  rows = listed.map(spelling => " {spelling.id} ,red,1,2027-01-05\n").join("")
  sharing = listed.filter(spelling => folded_file_name(spelling.id) == folded_file_name(wanted.id))
  if sharing == [wanted] {
    expect find("{header}\n{rows}", wanted.id).id == wanted.id
  } else {
    expect find("{header}\n{rows}", wanted.id) fails Mistake(_)
  }
}

const used_columns = [
  "id", "network", "reason_code", "opened", "order", "order_date", "customer", "amount", "items",
  "shipped_to", "tracking",
]

// Each is spelled as it is in the file.
table Unused | name: Str {
  note       | "note"
  capital    | "Note"
  padded     | " note\t"
  quoted     | `"note"`
  two_lines  | "\"our\r\nnote\""
  comma      | `"id,id"`
  near_miss  | "amounts"
  nameless   | ""
  blank      | " "
}

data Extra { column: Unused, position: u8 }

// Returns a list of one dispute, with every used column and these others.
fn list_with(extras: [Extra], opened: Str = "2027-01-05") -> Text {
  var columns = used_columns.map(name => ("{name}", "the {name}"))
  columns[3].1 = opened
  for extra in extras {
    columns.insert(extra.position % (columns.size + 1), (extra.column.name, "unused"))
  }

  "{columns.map(column => column.0).join(",")}\n{columns.map(column => column.1).join(",")}\n"
}

test "unused columns change nothing, whatever their names and places" (extras: List<Extra>) {
  start = each("", "\u{feff}", "\n\n")
  expect find("{start}{list_with(extras)}", "the id") == find(list_with([]), "the id")

  // A mistake is still reported on its own line.
  mistaken = "{start}{list_with(extras, "never")}"
  last_line = mistaken.count("\n")
  expect find(mistaken, "the id") fails csv.RecordError { column: "opened", line: last_line, .. }
  expect find("{start}{list_with(extras)}short,row\n", "the id") fails csv.ParseError {
    kind: :wrong_cell_count,
    line: last_line + 1,
  }
}

test "no used column may be repeated, in any spelling" {
  name = each(used_columns)
  again = each(name, name.upper_ascii(), " {name}\t", "\"{name}\"")
  others = each(",a,b", ",note,note")
  [names, cells] = list_with([]).lines() else panic("the list has one dispute")
  expect find("{again},{names}{others}\nx,{cells},y,z\n", "the id") fails csv.ParseError {
    kind: :duplicate_column,
    ..,
  }
}
