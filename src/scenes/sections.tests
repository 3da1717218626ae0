// Each required section has to be there, with a body, and the record lists those that are.
import server/scenarios { CommandResult, read_file, run_command, write_file }
import ./desk {
  Clerk, Desk, FakeClerk, Visit, at_desk, check, delivery_is_empty, draft_file, good,
  goods_not_received, nothing_was_queued, offer, partial, queue_file, queued_letter, refusal,
  refused,
}

with scenarios, Clerk = FakeClerk {}

test "a sign-off under an empty last section isn't its evidence" {
  at_desk(() => {
    signed_off = "{partial}\nSincerely,\nAnn Lee\n"
    Clerk.will([Visit { saves: signed_off }])
    expect run_command("D1") == CommandResult {
      exit_code: 1,
      stdout: "{refusal([delivery_is_empty])}{offer}\n",
      stderr: nothing_was_queued,
    }

    expect read_file(draft_file) == signed_off and queued_letter() is none
  })
}

test "a section with no name is neither recorded nor listed" {
  at_desk(() => {
    Clerk.will([Visit { saves: "{good}## \nmore\n" }])
    expect run_command("D1") == CommandResult {
      stdout: "Queued queue/D1.json (54 of 200 bytes), with:\n  - Receipt\n  - Delivery\n",
    }

    expect read_file(queue_file) is some(record)
      and record.contains(`"sections_supplied":["Receipt","Delivery"]`)
    expect queued_letter() == "{good}## \nmore\n"
  })
}

test "invisible text and a sign-off are no body, and a repeated section needs one each time" {
  draft = "## Order confirmation\nConfirmed.\n"
    + "## Proof of delivery\n\u{a0}\u{200b}\nSincerely, Ann\nIt arrived.\n## Order confirmation\n\n"
  at_desk(Desk { ..goods_not_received, draft }, () => {
    expect check() == refused([
      `the section "## Order confirmation" is empty`,
      `the section "## Proof of delivery" is empty`,
    ])
  })
}

test "each named section with a body is listed once, in the letter's order" {
  draft = "## Proof of delivery\nRegards,\n## \nNo name.\n## Unused\n"
    + "##  Refund policy \nNo refunds.\n## Order confirmation\n### Email\n"
    + "## Proof of delivery\nSigned.\n"
  at_desk(Desk { ..goods_not_received, draft }, () => {
    expect check() == CommandResult {
      stdout: "Ready (145 of 10000 bytes), with:\n"
        + "  - Proof of delivery\n  - Refund policy\n  - Order confirmation\n",
    }
  })
}

test "a title in another case is missing, and that's listed before the size and lost characters" {
  draft = "## Order confirmation\nZo\u{fffd} paid.\n## proof of delivery\nZo\u{fffd} signed.\n"
  at_desk(Desk { ..goods_not_received, limit: 60, draft }, () => {
    expect check() == refused([
      `the section "## Proof of delivery" is missing`,
      "the letter is 69 bytes, and the network's limit is 60",
      "line 2 has \u{fffd} in place of a lost character; retype each one, and save as UTF-8",
    ])
  })
}

test "the details aren't compared with the dispute, and comments and code blocks aren't special" {
  draft = "# Chargeback rebuttal\n\nDispute: D2\nAmount: 599.00 USD\n\n"
    + "## Order confirmation\n<!-- to do -->\n```\n## Proof of delivery\n```\n"
  at_desk(Desk { ..goods_not_received, draft }, () => {
    write_file(
      "disputes.csv",
      "id,network,reason_code,opened,amount\nD1,red,13.1,2020-01-01,59.90 USD\n",
    )
    expect check() == CommandResult {
      stdout: "Ready (121 of 10000 bytes), with:\n  - Order confirmation\n  - Proof of delivery\n",
    }
  })
}
