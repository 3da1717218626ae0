// The folders that a run looks in. Any of them may be a link to a drive that comes and goes.
import io

pub const answered: Path = "answered"
pub const queue: Path = "queue"
pub const exhibits: Path = "exhibits"
pub const drafts: Path = "drafts"

pub data Unreachable { folder: Path }

pub fn Unreachable.message(self) -> Text {
  "{@folder} is there but doesn't lead to a folder; its drive may be away"
}

spec fn is_folder_or_absent(name: Path) -> Bool {
  io.exists(name) returned false or any io.stat(place) returned found {
    place == name and found is some(stat) and stat.kind is :folder
  }
}

// A file behind a broken link or a plain file seems to be missing, so "not found" is only to be
// believed if this passes. A name that isn't there at all counts as an empty folder.
pub fn check() {
  claim if succeeds {
    is_folder_or_absent(answered)
      and is_folder_or_absent(queue)
      and is_folder_or_absent(exhibits)
      and is_folder_or_absent(drafts)
  }

  for folder in [answered, queue, exhibits, drafts] {
    // In the other order, a folder that another run made between the two looks would be refused.
    if io.exists(folder) and io.stat(folder)?.kind != :folder { fail Unreachable { folder } }
  }
}
