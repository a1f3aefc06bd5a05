// Reads the real art folder. It's read through an open handle, and the kernel is never asked to
// follow a link in it, so a link can't lead the survey to anything outside.
import file_details
import io
import system
import ./tree { FileId, Node, Tree }

pub type ArtFolder { handle: io.Folder, pub readonly tree: Tree }

// Fails if any part can't be listed, since an unseen file could change any answer.
pub fn ArtFolder.open(path: Path) -> ArtFolder {
  handle = io.Folder.open_to_read(path)
  var art = Tree.new(io.real_path(path))
  for entry in handle.walk(enter: _ => true) { art.add(entry.name, node_of(handle, entry)) }
  ArtFolder { handle, tree: art }
}

fn node_of(handle: io.Folder, entry: io.Entry) -> Node {
  match entry.stat.kind {
    :folder => :folder
    :file => :file(FileId { device: entry.stat.device, inode: entry.stat.inode }, entry.stat.size)
    :link => :link(system.decode_file_name(file_details.link_target_in(handle, entry.name)))
    :pipe | :socket | :char_device | :block_device | :unknown => :special
  }
}
