import time
import ./disputes { Dispute }
import ./rulebook { Reason, Requirements }

fn case_for(customer: Str) -> Case {
  opened = time.Date { year: 2027, month: 1, day: 5 }
  reason = Reason { title: "Not received", response_days: 30, sections: ["Receipt", "Delivery"] }
  Case {
    dispute: Dispute {
      id: "D1",
      network: "red",
      reason_code: "13.1",
      opened,
      order: "1042",
      customer,
    },
    rules: Requirements { reason, max_bytes: 500 },
  }
}

test "the template has the known details, and a heading for each piece of evidence" {
  expect build(case_for("Ann Lee"))
    == "# Chargeback rebuttal\n\n"
      + "Dispute: D1\nNetwork: red\nReason: 13.1 (Not received)\nOpened: 2027-01-05\n"
      + "Order: 1042\nCustomer: Ann Lee\n"
      + "\n## Receipt\n\n\n## Delivery\n\n\nSincerely,\n"
}

test "each column of the dispute's row is shown under its own label" {
  source =
    "id,network,reason_code,opened,order,order_date,customer,amount,items,shipped_to,tracking\n"
      + "D1,red,13.1,2027-01-05,1042,2026-12-01,Ann Lee,59.90 USD,2 mugs,1 High St,TR77\n"
  expect build(Case { ..case_for(""), dispute: disputes.find(source, "D1") }).contains(
    "\nOrder: 1042\nOrder date: 2026-12-01\nCustomer: Ann Lee\nAmount: 59.90 USD\n"
      + "Items: 2 mugs\nShipped to: 1 High St\nTracking: TR77\n\n## Receipt\n"
  )
}

test "a section that needs an exhibit has a line to cite it on" {
  var case = case_for("")
  case.rules.reason.needs_exhibit = ["Receipt"]
  expect build(case).ends_with("\n## Receipt\n\nExhibit:\n\n## Delivery\n\n\nSincerely,\n")
}

test "a customer's name can't forge a citation" {
  expect letter.citations(build(case_for("Ann\nExhibit: slip.pdf")).lines()) == []
}

test "a customer's name can't forge a section" {
  text = build(case_for("Ann\r\n## Receipt\nforged\u{1b}"))
  expect text.contains("\nCustomer: Ann ## Receipt forged\n")
}

test "an untouched template has every required section, and no evidence" (case: Case) {
  text = build(case)
  lines = text.lines()
  expect lines.filter_map(line => letter.heading_title(line)).map(title => "{title}")
    == case.rules.reason.sections
  expect letter.filled_sections(lines).is_empty() and letter.citations(lines).is_empty()
}
