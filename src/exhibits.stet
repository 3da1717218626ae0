// The files that are sent with a letter. Each dispute has a folder in exhibits/, which is only
// read.
import io
import json { Json }
import ./disputes { Dispute }
import ./folders

// JSON has a list of bytes as standard base64, with padding.
pub data Exhibit { name: Text, contents: List<u8> }

pub Exhibit is Json { contents as "base64" }

// Each of a dispute's exhibits by name, with its size in bytes.
pub type Sizes = Map<Text, Size>

// An `io.Folder` follows no link below it, so none can lead to another dispute's files.
fn open_folder(dispute: Dispute) -> io.Folder {
  claim before io.Folder.open_to_read(place) { place == folders.exhibits }
  claim before io.Folder.subfolder(parent, name) {
    name == dispute.id.url_coded()
      and any io.Folder.open_to_read returned opened { parent.name == opened.name }
  }

  claim if succeeds {
    any io.Folder.subfolder returned opened { result.name == opened.name }
  }

  io.Folder.open_to_read(folders.exhibits).subfolder(dispute.file_name())
}

// Reads no contents, so that a file of any size is measured at once. It does open each exhibit, and
// fails if one can't be.
pub fn measure(dispute: Dispute) -> Sizes {
  claim before open_folder(owner) { owner == dispute }
  claim never uses files except [files.read]

  var sizes = Map<Text, Size>()
  folder = open_folder(dispute) catch io.Error { reason: :missing | :not_folder, .. } {
    return sizes
  }

  for name in folder.list_names() {
    if not name.starts_with(".") and folder.stat(name) is some(stat) and stat.kind is :file {
      sizes[name] = folder.open(name).size()
    }
  }

  sizes
}

// Reads these exhibits, and fails unless each still has the size that was measured.
pub fn load(dispute: Dispute, names: [Text], sizes: Sizes) -> List<Exhibit> {
  claim if succeeds {
    result.size == names.size and every at in 0..names.size {
      result[at].name == names[at] and sizes.get(names[at]) == result[at].contents.size
    }
  }

  // Each holds what a read of its own name returned, in this dispute's folder.
  claim before open_folder(owner) { owner == dispute }
  claim before io.Folder.read(folder, _, _) {
    any open_folder returned opened { folder.name == opened.name }
  }

  claim if succeeds {
    every exhibit in result {
      any io.Folder.read(_, name, _) returned contents {
        name == exhibit.name and contents == exhibit.contents
      }
    }
  }

  claim never uses files except [files.read]

  var loaded = List<Exhibit>()
  if names.is_empty() { return loaded }

  folder = open_folder(dispute)
  for name in names {
    size = sizes.get(name) else panic("only exhibits that were measured are loaded")
    contents = folder.read(name, size) catch io.Error { reason: :too_large, .. } {
      fail folder.error(name, :changed)
    }

    if contents.size != size { fail folder.error(name, :changed) }
    loaded.push(Exhibit { name, contents })
  }

  loaded
}
