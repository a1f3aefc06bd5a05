// Reads the real art folder. It's read through an open handle, and the kernel is never asked to
// follow a link in it, so a link can't lead the survey to anything outside.
import file_details
import io
import sha256
import system
import ./decks { Digest }
import ./tree { FileId, Node, Tree, join }

pub type ArtFolder { handle: io.Folder, pub readonly tree: Tree }

// Fails if any part can't be listed, since an unseen file could change any answer.
pub fn ArtFolder.open(path: Path) -> ArtFolder {
  // The tree has all that was found in any folder, and every folder in it was listed.
  claim if succeeds {
    every list_folder(_, _) returned entries {
      every entry in entries { result.tree.nodes.has(entry.path) }
    }
  }

  claim if succeeds {
    list_folder(path: "") returned _ and every below, node in result.tree.nodes {
      if node is :folder { list_folder(path: below) returned _ }
    }
  }

  handle = io.Folder.open_to_read(path)
  var art = Tree.new(io.real_path(path))
  entries = list_all(handle)
  for at, entry in entries {
    invariant every added in entries[..at] { art.nodes.has(added.path) }
    invariant every below, node in art.nodes {
      any added in entries { added.path == below and added.node == node }
    }

    art.add(entry.path, entry.node, entry.has_other_names)
  }

  ArtFolder { handle, tree: art }
}

// Fails with `changed` unless this is still the file that was listed, and stays so while it's read.
pub fn ArtFolder.digest(self, path: Str) -> Digest {
  file = @handle.open(path)
  file.fail_if_changed(() => {
    stat = file.stat()
    if @tree.nodes[path] != :file(id_of(stat), stat.size) { fail file.error(:changed) }
    var hash = sha256.Sha256.new()
    file.read_with(chunk => hash.add(chunk))
    hash.digest()
  })
}

type Entry {
  path: Text,
  id: FileId,
  node: Node,
  has_other_names: Bool,  // Only the kernel's count shows a hard link outside the art folder.
}

// Everything below the art folder, sorted by path. The library's `walk` and `list` won't do, since
// they pass over what's gone when they come to look at it.
fn list_all(handle: io.Folder) -> List<Entry> {
  claim if succeeds { has_all_listed(result) and list_folder(path: "") returned _ }
  claim if succeeds {
    every entry in result {
      if entry.node is :folder { list_folder(path: entry.path) returned _ }
    }
  }

  var entries = list_folder(handle, "")
  var unlisted = entries.filter(entry => entry.node is :folder)
  while unlisted.pop() is some(folder) {
    invariant has_all_listed(entries) and list_folder(path: "") returned _
    invariant every entry in entries {
      if entry.node is :folder {
        unlisted.has(entry) or list_folder(path: entry.path) returned _
      }
    }

    below = list_folder(open_folder(handle, folder), folder.path)
    unlisted.append(below.filter(entry => entry.node is :folder))
    entries.append(below)
  }

  entries.sort_by(entry => entry.path[..])
  entries
}

spec fn has_all_listed(entries: [Entry]) -> Bool {
  every list_folder(_, _) returned listed {
    every entry in listed { entries.has(entry) }
  }
}

// Fails with `changed` if another folder has taken its name since it was listed.
fn open_folder(handle: io.Folder, listed: Entry) -> io.Folder {
  folder = handle.subfolder(listed.path)
  if folder.stat().map(stat => id_of(stat)) != listed.id { fail folder.error("", :changed) }
  folder
}

fn list_folder(folder: io.Folder, path: Str) -> List<Entry> {
  // No name is skipped.
  claim if succeeds {
    last io.Folder.list_names returned names
      and result.map(entry => entry.path) == names.map(name => join(path, name))
  }

  folder.list_names().map(name => look_at(folder, name, join(path, name)))
}

fn look_at(folder: io.Folder, name: Str, path: Str) -> Entry {
  details = file_details.metadata_in(folder, name) else fail folder.error(name, :missing)
  id = FileId { device: details.device, inode: details.inode }
  node: Node = match details.kind {
    :folder => :folder
    :file => :file(id, details.size)
    :link => :link(system.decode_file_name(file_details.link_target_in(folder, name)))
    :pipe | :socket | :char_device | :block_device | :unknown => :special
  }

  Entry { path, id, node, has_other_names: details.kind == :file and details.links > 1 }
}

fn id_of(stat: io.Stat) -> FileId { FileId { device: stat.device, inode: stat.inode } }
