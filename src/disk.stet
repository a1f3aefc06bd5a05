// Reads the real art folder. It's read through an open handle, and the kernel is never asked to
// follow a link in it, so a link can't lead the survey to anything outside.
import file_details
import io
import sha256
import system
import ./decks { Digest }
import ./tree { FileId, Node, Tree }

pub type ArtFolder { handle: io.Folder, pub readonly tree: Tree }

// Fails if any part can't be listed, since an unseen file could change any answer.
pub fn ArtFolder.open(path: Path) -> ArtFolder {
  handle = io.Folder.open_to_read(path)
  var art = Tree.new(io.real_path(path))
  for entry in handle.walk(enter: _ => true) {
    art.add(entry.name, node_of(handle, entry), has_other_names(handle, entry))
  }

  ArtFolder { handle, tree: art }
}

// Fails with `changed` unless this is still the file that was listed, and stays so while it's read.
pub fn ArtFolder.digest(self, path: Str) -> Digest {
  file = @handle.open(path)
  file.fail_if_changed(() => {
    if file_node(file.stat()) != @tree.nodes[path] { fail file.error(:changed) }
    var hash = sha256.Sha256.new()
    file.read_with(chunk => hash.add(chunk))
    hash.digest()
  })
}

fn file_node(stat: io.Stat) -> Node {
  :file(FileId { device: stat.device, inode: stat.inode }, stat.size)
}

// Only the kernel's count shows a hard link that's outside the art folder.
fn has_other_names(handle: io.Folder, entry: io.Entry) -> Bool {
  entry.stat.kind == :file
    and file_details.metadata_in(handle, entry.name) is some(details)
    and details.links > 1
}

fn node_of(handle: io.Folder, entry: io.Entry) -> Node {
  match entry.stat.kind {
    :folder => :folder
    :file => file_node(entry.stat)
    :link => :link(system.decode_file_name(file_details.link_target_in(handle, entry.name)))
    :pipe | :socket | :char_device | :block_device | :unknown => :special
  }
}
