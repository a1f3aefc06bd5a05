// The terms and lemmas that show where `look_up` goes when no link is on the way.
part of tree

// Whether a lookup has followed just the first `done` bytes of a path, and has the rest pending.
spec fn is_on_course(path: Str, done: Int, position: Position, pending: [Text]) -> Bool {
  position.height == 0
    and 0 <= done <= path.size
    and (if done == 0 {
      position.folder == ""
    } else {
      done > 1 and path[done - 1] == '/' and position.folder.bytes == path.bytes[..done - 1]
    })
    and pending.reversed() == path.bytes[done..].parts('/')
    and every name in pending { name is not "" | "." | ".." }
}

spec fn with_slashes(names: [[u8]]) -> [u8] { names.flat_map(name => ['/'] + name) }

proof fn slashes_rejoin(path: [u8]) {
  decreases path.size
  claim with_slashes(path.parts('/')) == ['/'] + path

  end = path.find_or_end('/')
  if end < path.size { slashes_rejoin(path[end + 1..]) }
}

proof fn next_name(
  art: Tree,
  path: Str,
  done: Int,
  position: Position,
  pending: [Text],
  name: Text,
) {
  require if art.is_direct(path) { is_on_course(path, done, position, pending + [name]) }
  claim if art.is_direct(path) {
    end = done + name.size
    name is not "" | "." | ".."
      and end <= path.size
      and path.bytes[..end]
        == if done == 0 { name.bytes } else { position.folder.bytes + ['/'] + name.bytes }
      and pending.is_empty() == (end == path.size)
      and path.bytes == path.bytes[..end] + with_slashes(pending.reversed())
      and if end < path.size {
        path[end] == '/'
          and art.nodes.get(path[..end]) is none | some(:folder)
          and pending.reversed() == path.bytes[end + 1..].parts('/')
      }
  }

  if art.is_direct(path) {
    end = done + name.size
    if end < path.size { slashes_rejoin(path.bytes[end + 1..]) }
  }
}
