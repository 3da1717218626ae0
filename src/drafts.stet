// The clerk's drafts. Each dispute has a folder in drafts/, which the editor's working copy shares.
import exec
import io
import user
import ./disputes { Dispute }

// An editor that ends in an error, as vim does after :cq, hasn't handed in the letter.
pub type Revision = finished(Text) | stopped(exec.ExitStatus) | no_editor

// Holds the edited text, of which there may be no other copy.
pub data NotSaved { text: Text, cause: io.Error }

fn folder(dispute: Dispute) -> Path { "drafts/{dispute.file_name()}" }

pub fn path(dispute: Dispute) -> Path { "{folder(dispute)}/letter.md" }

// Keeps other runs away from this dispute, and fails with `busy` if one has it already.
pub fn lock(dispute: Dispute) -> io.Lock {
  io.make_folders(folder(dispute))
  io.lock("{folder(dispute)}/", 0s)
}

pub fn load(dispute: Dispute) -> Text? {
  io.read_text(path(dispute)) catch io.Error { reason: :missing, .. } { none }
}

fn save(dispute: Dispute, text: Str) {
  claim if succeeds { io.save(_, text.bytes, _) returned _ }

  as_cleanup(() => io.save(path(dispute), text)) catch cause { fail NotSaved { text, cause } }
}

fn keep_working_copy(dispute: Dispute, working_copy: Path) {
  as_cleanup(() => {
    io.sync(working_copy)
    io.rename(working_copy, path(dispute))
  })
}

// Returns the working copies that a killed run or a power cut left. One may be newer than the
// draft, or may be cut short, so only the clerk can choose between them.
pub fn leftovers(dispute: Dispute) -> List<Path> {
  var found = List<Path>()
  for entry in io.list(folder(dispute)) {
    if entry.stat.kind is :file and entry.name.ends_with(".md") and entry.name != "letter.md" {
      found.push("{folder(dispute)}/{entry.name}")
    }
  }

  found
}

// Opens the text in the clerk's editor, and keeps whatever they saved as the draft, even if the
// run is canceled meanwhile.
pub fn revise(dispute: Dispute, text: Str) -> Revision {
  claim after user.any_editor(_, _, _) returned :saved(written) { save(_, written) called }
  claim if succeeds and result is :finished(written) { save(_, written) returned _ }
  claim if succeeds and result is :finished(written) {
    user.any_editor(_, _, _) returned :saved(written)
  }

  claim never uses files except [user.any_editor, save, keep_working_copy]

  match user.any_editor(text, folder(dispute), ".md") {
    :saved(written) => {
      save(dispute, written)
      :finished(written)
    }
    :draft_left(working_copy, status) => {
      keep_working_copy(dispute, working_copy)
      :stopped(status)
    }
    :failed(status) => :stopped(status)
    :no_editor => :no_editor
  }
}
