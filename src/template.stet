// The letter that the clerk starts from.
import ./checks { Case }
import ./letter

// A line break in an order's details could otherwise forge a heading, and a body for it.
fn on_one_line(text: Str) -> Text {
  var spaced = ""
  for c in text.chars {
    spaced.push_char(if c.is_unsafe_to_print() { ' ' } else { c })
  }

  spaced.words().list().join(" ")
}

fn add_detail(edit text: Text, label: Str, value: Str) {
  if letter.has_visible_text(value) { text.add("{label}: {on_one_line(value)}\n") }
}

// All that's filled in comes before the first heading. A hint or a closing line below one would
// pass for evidence that the clerk never supplied.
pub fn build(case: Case) -> Text {
  dispute = case.dispute
  var text = "# Chargeback rebuttal\n\n"
  add_detail(edit text, "Dispute", dispute.id)
  add_detail(edit text, "Network", dispute.network)
  add_detail(edit text, "Reason", "{dispute.reason_code} ({case.rules.reason.title})")
  add_detail(edit text, "Opened", "{dispute.opened}")
  add_detail(edit text, "Order", dispute.order)
  add_detail(edit text, "Order date", dispute.order_date)
  add_detail(edit text, "Customer", dispute.customer)
  add_detail(edit text, "Amount", dispute.amount)
  add_detail(edit text, "Items", dispute.items)
  add_detail(edit text, "Shipped to", dispute.shipped_to)
  add_detail(edit text, "Tracking", dispute.tracking)

  for title in case.rules.reason.sections { text.add("\n{letter.heading_mark}{title}\n\n") }
  text
}
