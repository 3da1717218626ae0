const valid = `
  {"networks": {
    "red": {"max_bytes": 500, "reasons": {
      "13.1": {"title": "Not received", "response_days": 30, "sections": ["Receipt", "Delivery"]}}},
    "blue": {"max_bytes": 900, "reasons": {
      "13.1": {"title": "Fraud", "response_days": 0, "sections": ["Identity"]}}}}}
  `

test "a reason code is looked up within its own network" {
  rules = parse(valid)
  expect rules.requirements("red", "13.1") == Requirements {
    reason: Reason { title: "Not received", response_days: 30, sections: ["Receipt", "Delivery"] },
    max_bytes: 500,
  }

  expect rules.requirements("blue", "13.1") == Requirements {
    reason: Reason { title: "Fraud", response_days: 0, sections: ["Identity"] },
    max_bytes: 900,
  }

  expect rules.requirements("green", "13.1") fails :unknown_network("green")
  expect rules.requirements("red", "13.10") fails :unknown_reason("red", "13.10")
}

table Mistake    | good: Str           | bad: Str {
  no_sections    | `["Identity"]`      | `[]`
  repeated_title | `"Delivery"`        | `"Receipt"`
  blank_title    | `"Delivery"`        | `""`
  padded_title   | `"Delivery"`        | `"Delivery "`
  two_line_title | `"Delivery"`        | `"Deli\nvery"`
  garbled_title  | `"Delivery"`        | `"Re\ufffdu"`
  negative_days  | `30`                | `-1`
  zero_limit     | `500`               | `0`
  no_limit       | `"max_bytes": 500,` | ""
  unknown_name   | `"max_bytes": 500,` | `"max_bytes": 500, "max_pages": 2,`
  repeated_name  | `"blue"`            | `"red"`
}

test "a mistake in the rules is refused" {
  mistake = each(Mistake.all)
  expect parse(valid.replace(mistake.good, mistake.bad)) fails json.Error { .. }
}

fn needing(titles: Str) -> Text {
  valid.replace(`["Identity"]`, `["Identity"], "needs_exhibit": ` + titles)
}

test "only a reason code's own sections can need an exhibit" {
  rules = parse(needing(`["Identity", "Identity"]`))
  expect rules.requirements("blue", "13.1").reason.needs_exhibit == ["Identity", "Identity"]

  title = each("Receipt", "identity", "Identity ", "")
  expect parse(needing(`["Identity", "` + title + `"]`)) fails UnknownSection(mistake)
    and mistake == UnknownSection { network: "blue", code: "13.1", title }
}
