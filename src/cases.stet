// Finds the dispute that the clerk has named, and the rules that its letter has to meet.
import io
import ./checks { Case }
import ./disputes
import ./drafts
import ./rulebook
import ./stops { Stop }

const rules_file: Path = "rules.json"

pub fn load(id: Str) -> Case {
  claim if succeeds {
    result.dispute.id == id
      and last io.read_text(disputes.file, _) returned rows
      and last disputes.find(rows, id) returned dispute
      and result.dispute == dispute
  }

  // An id that can't name a folder is a mistake in the list, and mustn't be left for the disk to
  // refuse.
  claim if succeeds { drafts.path(result.dispute).is_valid() }

  // The rules are those of the dispute's own network and reason code.
  claim if succeeds {
    last io.read(rules_file, _) returned source
      and last rulebook.parse(source) returned book
      and book.gives(result.dispute.network, result.dispute.reason_code, result.rules)
  }

  dispute = disputes.load(id)
  rules_json = io.read(rules_file) catch e { fail Stop.bad_setup(e.unquoted()) }
  rules = rulebook.parse(rules_json).requirements(dispute.network, dispute.reason_code) catch e {
    fail Stop.bad_setup("rules.json: {e}")
  }

  Case { dispute, rules }
}
