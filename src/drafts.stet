// The clerk's drafts. Each dispute has a folder in drafts/, which the editor's working copy shares.
import exec

import file_details
import io
import user
import ./disputes { Dispute }
import ./draft_files { SwapFile }
import ./folders
import ./letter

// How an edit ended. A `backup` is a copy of the draft that the editor's text replaced.
pub type Revision =
  | finished(text: Text, backup: Path?)
  | conflicted(backup: Path)  // The draft was changed from elsewhere while the editor was open.
  | stopped(status: exec.ExitStatus, backup: Path?)  // It ended in an error, as vim's :cq does.
  | no_editor

// Holds the edited text, of which there may be no other copy.
pub data NotSaved { text: Text, cause: io.Error }

fn folder(dispute: Dispute) -> Path {
  // A Path's bytes have /./ before a name that comes from data. An id such as .. gives a path that
  // isn't valid, and no file operation accepts one.
  claim if result.is_valid() { result.bytes == "drafts/./" + dispute.id.url_coded() }
  claim dispute.id.url_coded().percent_decoded(false) == some(dispute.id.bytes)

  "{folders.drafts}/{dispute.file_name()}"
}

pub fn path(dispute: Dispute) -> Path {
  claim if result.is_valid() {
    result.bytes.starts_with("drafts/./" + dispute.id.url_coded())
  }

  tested claim if result.is_valid() { result.display() == folder(dispute).display() + "/letter.md" }

  "{folder(dispute)}/letter.md"
}

// Two disputes never share a folder.
pub proof fn each_dispute_has_its_own_folder(one: Dispute, other: Dispute) {
  claim if folder(one).is_valid() and one.id != other.id { folder(one) != folder(other) }
}

// A draft is found again even if the dispute's details have changed.
pub proof fn only_the_id_chooses_the_draft(one: Dispute, other: Dispute) {
  claim if one.id == other.id { path(one) == path(other) }
}

// Keeps other runs away from this dispute, and fails with `busy` if one has it already.
pub fn lock(dispute: Dispute) -> io.Lock {
  claim before io.lock(place, _, shared) {
    not shared and if place.is_valid() { place.bytes.starts_with(folder(dispute).bytes) }
  }

  claim if succeeds { io.lock returned _ }
  claim never uses files except [io.make_folders, io.lock]

  io.make_folders(folder(dispute))
  io.lock("{folder(dispute)}/", 0s)
}

pub fn load(dispute: Dispute) -> Text? {
  claim if succeeds and result is some(text) {
    last io.read_text(path(dispute), _) returned contents and text == contents
  }

  // A draft that can't be read isn't taken for a missing one, which the template would replace.
  claim if succeeds and result is none {
    any io.read_text(file, _) failed cause { file == path(dispute) and cause.reason is :missing }
  }

  io.read_text(path(dispute)) catch io.Error { reason: :missing, .. } { none }
}

pub fn list(dispute: Dispute) -> draft_files.Listing { draft_files.list(folder(dispute)) }

// Saves what the clerk made of `shown`. The draft is copied first if it has changed meanwhile, or
// if the new text has lost characters that the draft may still have.
fn save(dispute: Dispute, shown: Str, text: Str) -> Revision {
  claim before io.save(file, contents, _) { file == path(dispute) and contents == text.bytes }
  claim if succeeds { io.save(_, _, true) returned _ }
  claim if succeeds { result is :finished(_, _) | :conflicted(_) }
  claim if succeeds and result is :finished(written, _) { written == text }
  claim if fails NotSaved(lost) { lost.text == text }
  claim never uses files except [files.read, back_up, io.save]

  as_cleanup(() => {
    var revision = Revision.finished(text, none)
    if io.exists(path(dispute)) {
      found = io.read(path(dispute))
      if found != text.bytes and found != shown.bytes {
        revision = :conflicted(back_up(dispute))
      } else if found != text.bytes and text.contains(letter.lost_character) {
        revision = :finished(text, back_up(dispute))
      }
    }

    io.save(path(dispute), text)
    revision
  }) catch cause {
    fail NotSaved { text, cause }
  }
}

// Copies the draft to the first of letter.md.1, letter.md.2 … that's free.
fn back_up(dispute: Dispute) -> Path {
  claim before file_details.copy_new(from, to) {
    from == path(dispute) and if to.is_valid() { to.bytes.starts_with(folder(dispute).bytes) }
  }

  claim never uses files except [files.read, file_details.copy_new]

  var number = 1
  loop {
    backup: Path = "{folder(dispute)}/{draft_files.backup_name(number)}"
    if not io.exists(backup) {
      file_details.copy_new(path(dispute), backup)
      return backup
    }

    number += 1
  }
}

// Returns a copy of the draft, if there is a draft. It's only made if no earlier copy is the same.
pub fn ensure_backup(dispute: Dispute) -> Path? {
  claim if succeeds and result is none { io.exists(path(dispute)) returned false }
  claim if succeeds and result is some(backup) {
    file_details.copy_new(path(dispute), backup) returned _ or any io.read(file, _) returned draft {
      file == path(dispute) and last io.read(backup, _) returned found and found == draft
    }
  }

  claim never uses files except [files.read, back_up]

  if not io.exists(path(dispute)) { return none }

  draft = io.read(path(dispute))
  for earlier in list(dispute).backups {
    if earlier.size == draft.size {
      backup: Path = "{folder(dispute)}/{earlier.name}"
      if io.read(backup) == draft { return backup }
    }
  }

  back_up(dispute)
}

// Paths have no `==`, and two that were built from different pieces can differ in their hidden /./
// markers, which `display` leaves out. These are all in one folder, so their spelling is enough.
fn is_same_path(one: Path, other: Path) -> Bool { one.display() == other.display() }

// An editor that crashed or ran out of space may have left only a part of the letter.
// The working copy is private, so renaming it would shut other clerks out of the draft.
fn keep_working_copy(dispute: Dispute, working_copy: Path) -> Path? {
  claim before io.save(file, contents, _) {
    file == path(dispute) and last io.read(working_copy, _) returned left and contents == left
  }

  claim before io.save(_, _, _) {
    io.exists(path(dispute)) returned false or file_details.copy_new(path(dispute), _) returned _
  }

  claim before io.remove(file, _) { file == working_copy and io.save(_, _, true) returned _ }
  claim if succeeds { io.save(_, _, true) returned _ }
  claim never uses files except [files.read, io.sync, back_up, io.save, io.remove]

  as_cleanup(() => {
    io.sync(working_copy)
    backup = if io.exists(path(dispute)) { back_up(dispute) } else { none }
    io.save(path(dispute), io.read(working_copy))
    if not list(dispute).swap_files.any(swap => is_same_path(swap.working_copy, working_copy)) {
      io.remove(working_copy)
    }

    backup
  })
}

// `user.any_editor` removes its working copy. This puts that back if the editor has left a swap
// file. The `earlier` ones were made against other text.
fn restore_working_copy(dispute: Dispute, earlier: [SwapFile], text: Str) {
  claim before io.save_private(file, contents) {
    contents == text.bytes and last io.exists(file) returned false
  }

  claim never uses files except [files.read, io.save_private]

  as_cleanup(() => {
    for swap in list(dispute).swap_files {
      is_new = not earlier.any(other => is_same_path(other.file, swap.file))
      if is_new and not io.exists(swap.working_copy) { io.save_private(swap.working_copy, text) }
    }
  })
}

// Opens the text in the clerk's editor, and keeps whatever they saved as the draft, even if the
// run is canceled meanwhile.
pub fn revise(dispute: Dispute, text: Str) -> Revision {
  // The editor is opened once, on this text and in this dispute's folder.
  claim user.any_editor.calls.size <= 1
  claim user.any_editor called or (fails and list failed _)
  claim before user.any_editor(shown, place, _) { shown == text and place == folder(dispute) }

  // What the editor leaves is always kept, nothing else is, and no failure to keep it is hidden.
  claim before save(owner, _, written) {
    owner == dispute and user.any_editor(_, _, _) returned :saved(written)
  }

  claim before keep_working_copy(owner, working_copy) {
    owner == dispute and user.any_editor(_, _, _) returned :draft_left(working_copy, _)
  }

  claim after user.any_editor(_, _, _) returned :saved(written) { save(_, _, written) called }
  claim after user.any_editor(_, _, _) returned :draft_left(_, _) { keep_working_copy called }
  claim if succeeds { keep_working_copy never failed and save never failed }

  // A finished letter is the text that the editor saved, and is now the draft.
  claim if succeeds and result is :finished(written, _) {
    user.any_editor(_, _, _) returned :saved(written) and save(_, _, written) returned _
  }

  claim if succeeds {
    (result is :finished(_, _) | :conflicted(_)) == (user.any_editor returned :saved(_))
  }

  // A letter is held back if the draft was changed to something else, and only then.
  claim if succeeds and result is :finished(written, _) {
    io.exists(path(dispute)) returned false or any io.read(file, _) returned found {
      file == path(dispute) and (found == text.bytes or found == written.bytes)
    }
  }

  claim if succeeds and result is :conflicted(_) {
    last user.any_editor returned :saved(written) and any io.read(file, _) returned found {
      file == path(dispute) and found != text.bytes and found != written.bytes
    }
  }

  // A save only replaces text that's been copied, that it writes again, or that the clerk had in an
  // editor which lost no characters. That's judged by what's there once the editor has closed.
  claim before io.save(_, contents, _) {
    after user.any_editor returned _ {
      io.exists(path(dispute)) returned false
        or file_details.copy_new(path(dispute), _) returned _
        or any io.read(file, _) returned found {
          file == path(dispute)
            and (found == contents or (found == text.bytes and not contents.contains("\u{fffd}")))
        }
    }
  }

  claim never uses files except [
    files.read,
    user.any_editor,
    save,
    keep_working_copy,
    restore_working_copy,
  ]

  earlier = list(dispute).swap_files
  match user.any_editor(text, folder(dispute), ".md") {
    :saved(written) => {
      revision = save(dispute, text, written)

      // A wrapper, such as a terminal window, can end normally though its editor crashed.
      restore_working_copy(dispute, earlier, written)
      revision
    }
    :draft_left(working_copy, status) => :stopped(status, keep_working_copy(dispute, working_copy))
    :failed(status) => {
      restore_working_copy(dispute, earlier, text)
      :stopped(status, none)
    }
    :no_editor => :no_editor
  }
}
