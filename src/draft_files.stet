// Tells the files in a draft's folder apart by their names.
import io
import system

// A numbered copy of the draft.
pub data Backup { name: Text, size: Int }

// A swap file holds only changes. Its editor reads the rest from the working copy, as it last was.
pub data SwapFile { file: Path, working_copy: Path, editor: Editor, modified: system.FileTime }

pub type Editor = vim | other

// `leftovers` are the working copies and rescue files that an interrupted run left, including the
// swap files. One may be newer than the draft, or may be cut short, so only the clerk can choose.
pub data Listing {
  backups: List<Backup> = [],
  leftovers: List<Path> = [],
  swap_files: List<SwapFile> = [],
}

const backup_prefix = "letter.md."

pub fn backup_name(number: Int) -> Text { "{backup_prefix}{number}" }

fn is_backup(name: Str) -> Bool {
  name.strip_prefix(backup_prefix) is some(number) and number.to_u64() is not none
}

// Editors name a rescue file after the working copy, as in .NAME.md.swp or NAME.md.save. The backup
// that some leave after every save holds nothing new.
fn is_leftover(name: Str) -> Bool {
  name.contains(".md")
    and not name.trim_prefix(".").trim_prefix("#").starts_with("letter.md")
    and not name.ends_with("~")
    and not name.ends_with(".bak")
}

// Returns whose swap files have this extension, if anyone's do.
fn swap_editor(extension: Str) -> Editor? {
  if extension.starts_with("sw") { return :vim }  // It counts down from swp, to swo, swn and so on.
  if extension.contains("sw") { return :other }   // Kate's is kate-swp.
  none
}

// A swap file is named .NAME.md.EXTENSION. Returns its working copy's name, and its editor.
fn parse_swap_name(name: Str) -> (Str, Editor)? {
  (working_copy, extension) = (try name.strip_prefix(".")).cut_last('.')
  if not working_copy.ends_with(".md") { return none }
  (working_copy, try swap_editor(try extension))
}

pub fn list(folder: Path) -> Listing {
  var listing = Listing {}
  for entry in take io.list(folder) {
    if entry.stat.kind is not :file { continue }

    if is_backup(entry.name) {
      listing.backups.push(Backup { name: take entry.name, size: entry.stat.size })
    } else if is_leftover(entry.name) {
      file: Path = "{folder}/{entry.name}"
      if parse_swap_name(entry.name) is some((name, editor)) {
        listing.swap_files.push(SwapFile {
          file,
          working_copy: "{folder}/{name}",
          editor,
          modified: entry.stat.modified,
        })
      }

      listing.leftovers.push(file)
    }
  }

  listing
}
