// The art folder as it was when it was listed, and where each name in it leads.
//
// A path here is relative to the art folder. A *real* path has no link, `.` or `..` on the way.
part proofs/tree

// Linux gives up on a path after following this many links.
const max_links = 40

// Names that are hard links of one file have the same id.
pub data FileId { device: Int, inode: Int }

pub type Node =
  | folder
  | file(id: FileId, size: Int)
  | link(target: Text)
  | special  // a pipe, a socket or a device

pub type Tree {
  root: List<Text>,  // the names in the art folder's own absolute, real path
  pub readonly nodes: Map<Text, Node> = Map(),  // by real path
  pub readonly homes: Map<FileId, List<Text?>> = Map(),  // the top folders that hold each file
  pub readonly hard_linked: Set<FileId> = Set(),  // the files that have several names, anywhere
}
  // None of a file's hard links is overlooked, and none is made up.
  claim every path, node in @nodes {
    if node is :file(id, _) {
      @homes.get(id) is some(folders) and folders.has(top_folder(path))
    }
  }

  claim every id, folders in @homes {
    every folder in folders {
      any path, node in @nodes {
        node is :file(other, _) and other == id and top_folder(path) == folder
      }
    }
  }

// What a program would find if it opened a name. Each Text is a real path.
pub type Target =
  | nothing  // there's no such name, or it's a link that dangles or loops
  | picture(Text)
  | placeholder(Text)
  | folder(Text)
  | special(Text)
  | outside  // a link leaves the art folder

pub data Lookup {
  target: Target,
  // The real paths at which a newly saved file would become the target: the name itself, and then
  // each place that its links lead to.
  trail: List<Text>,
  dead_end: Text? = none,  // the absent path that the name led to, if it led to one
}

// The language's folder or other top folder that a path is in. It's none for a name that's directly
// in the art folder, so that a file called de isn't taken for German.
pub fn top_folder(path: Str) -> Text? {
  claim every name: Text { (result == name) == is_in_folder(path, name) }

  (first, rest) = path.cut('/')
  if rest is none { none } else { first }
}

pub spec fn is_in_folder(path: Str, name: Str) -> Bool {
  not name.has('/') and path.starts_with(name) and path.get(name.size) == '/'
}

pub fn Tree.new(real_root: Str) -> Tree {
  Tree { root: names_in(real_root).filter(name => not name.is_empty()) }
}

pub fn Tree.add(edit self, path: Str, take node: Node, has_other_names: Bool = false) {
  if @nodes.has(path) { return }
  if node is :file(id, _) {
    if has_other_names or @homes.has(id) { @hard_linked.add(id) }
    @homes.get_or_insert(id, []).push_unique(top_folder(path))
  }

  @nodes[path] = node
}

// The top folders in which the regular file at this real path has a name.
pub fn Tree.homes_of(self, file: Str) -> [Text?] {
  some(:file(id, _)) = @nodes.get(file) else panic("only a file's homes are asked for")
  @homes[id]
}

// The size of the regular file at this real path.
pub fn Tree.size_of(self, file: Str) -> Int {
  some(:file(_, size)) = @nodes.get(file) else panic("only a file's size is asked for")
  size
}

// Follows a path a name at a time, as the kernel does.
pub fn Tree.look_up(self, path: Str) -> Lookup {
  // A picture is a regular file in the art folder, and is never empty.
  claim if result.target is :picture(file) { @nodes.get(file) is some(:file(_, size)) and size > 0 }

  // The trail to a file ends with that file.
  claim if result.target is :picture(file) { result.trail.last() == file }

  // A file that takes no link to reach is always found, even if it's empty.
  claim if @is_real(path) and @nodes.get(path) is some(:file(_, size)) {
    if size > 0 { result.target == :picture(path) } else { result.target == :placeholder(path) }
  }

  // Without a link, an absent name leads to nothing, and only a file saved there could change that.
  claim if @is_direct(path) and not @nodes.has(path) { result.dead_end == path }
  claim if result.dead_end is not none { result.target is :nothing }
  claim if @is_direct(path) { result.trail.size == 1 and result.trail.has(path) }

  var pending = names_in(path).reversed(), trail = List<Text>()
  var position = Position {}, links_followed = 0
  spec var done = 0  // For a direct path, how many of its bytes have been followed.
  while pending.pop() is some(name) {
    invariant if @is_direct(path) {
      is_on_course(path, done, position, pending) and trail.is_empty()
    }

    // On a direct path, the name is its next one, and `place` is all of it so far.
    proof next_name(self, path, done, position, pending, name)
    spec done += name.size + 1

    if name is "" | "." { continue }
    if name == ".." {
      position.go_up(@root.size)
      continue
    }

    if position.height > 0 {
      if name != @root[@root.size - position.height] { return Lookup { target: :outside, trail } }
      position.height -= 1
      continue
    }

    place = join(position.folder, name)
    node = @nodes.get(place) else {
      sought = heading_for(place, pending)
      if ends_in_a_file(pending) { trail.push(sought) }
      return Lookup { target: :nothing, trail, dead_end: sought }
    }

    if pending.is_empty() { trail.push(place) }
    match node {
      :folder => position.folder = place
      :link(target) => {
        if links_followed == max_links { return Lookup { target: :nothing, trail } }
        links_followed += 1
        if target.starts_with("/") { position = Position { height: @root.size } }
        pending.append(names_in(target).reversed())
      }
      // The path goes on, but this isn't a folder.
      :file(_, _) | :special if not pending.is_empty() => return Lookup { target: :nothing, trail }
      :file(_, size) if size > 0 => return Lookup { target: :picture(place), trail }
      :file(_, _) => return Lookup { target: :placeholder(place), trail }
      :special => return Lookup { target: :special(place), trail }
    }
  }

  if position.height > 0 { return Lookup { target: :outside, trail } }
  Lookup { target: :folder(position.folder), trail: [] }  // No file can be saved over a folder.
}

// Whether this is a regular file's real path, or could become one with nothing but new folders.
spec fn Tree.is_direct(self, path: Str) -> Bool {
  @nodes.get(path) is none | some(:file(_, _))
    and (every name in path.split('/') { name is not "" | "." | ".." })
    and every at, byte in path.bytes {
      if byte == '/' { @nodes.get(path[..at]) is none | some(:folder) }
    }
}

// Whether there are only real folders on the way to this path.
spec fn Tree.is_real(self, path: Str) -> Bool {
  (every name in path.split('/') { name is not "" | "." | ".." }) and every at, byte in path.bytes {
    if byte == '/' { @nodes.get(path[..at]) == :folder }
  }
}

// How far a lookup has come: a real folder in the tree, or `height` levels above the art folder. A
// link may climb out, or start from /, so long as it comes straight back in.
type Position { folder: Text = "", height: Size = 0 }

fn Position.go_up(edit self, root_depth: Size) {
  if @folder.is_empty() {
    if @height < root_depth { @height += 1 }  // The parent of / is itself.
  } else {
    (parent, name) = @folder.cut_last('/')
    @folder = if name is none { "" } else { parent }
  }
}

fn names_in(path: Str) -> List<Text> { path.split('/').map(name => "{name}") }

pub fn join(folder: Str, name: Str) -> Text {
  if folder.is_empty() { name } else { "{folder}/{name}" }
}

// Whether a new file would end a lookup that has these names left, last first.
fn ends_in_a_file(pending: [Text]) -> Bool {
  not pending.has("..") and pending.first() is not some("" | ".")
}

// The deepest path that a lookup was heading for when it found `absent` missing.
fn heading_for(absent: Str, pending: [Text]) -> Text {
  claim if every name in pending { name is not "" | "." | ".." } {
    result.bytes == absent.bytes + with_slashes(pending.reversed())
  }

  var path: Text = absent
  for at, name in reverse pending {
    invariant if every left in pending { left is not "" | "." | ".." } {
      path.bytes == absent.bytes + with_slashes(pending[at..].reversed())
    }

    if name == ".." { break }
    if name is not "" | "." { path.add("/{name}") }
  }

  path
}
