// Builds games and art folders for tests from a short description.
import ./cards { Side }
import ./fallbacks { Fallbacks }
import ./tree { FileId, Tree }

// Each line is a picture's path, "PATH empty", "PATH pipe", "PATH -> TARGET" for a symbolic link,
// or "PATH = EARLIER_PATH" for a hard link. The art folder is /game/art.
pub fn tree_of(lines: [Str]) -> Tree {
  var art = Tree.new("/game/art")
  for inode, line in lines {
    words = line.words().list()
    path = words[0]
    add_folders(edit art, path)
    id = FileId { device: 1, inode }
    match words[1..] {
      [] => art.add(path, :file(id, 100))
      ["empty"] => art.add(path, :file(id, 0))
      ["pipe"] => art.add(path, :special)
      ["->", target] => art.add(path, :link(target))
      ["=", earlier] => art.add(path, art.nodes[earlier])
      else => panic("a sketch has a line that means nothing")
    }
  }

  art
}

// Each file is a path and its bytes, of which the tree keeps just the size.
pub fn tree_with_sizes(files: [(Str, Str)]) -> Tree {
  var art = Tree.new("/game/art")
  for inode, (path, contents) in files {
    add_folders(edit art, path)
    art.add(path, :file(FileId { device: 1, inode }, contents.size))
  }

  art
}

fn add_folders(edit art: Tree, path: Str) {
  for at, byte in path.bytes {
    if byte == '/' { art.add(path[..at], :folder) }
  }
}

// Four views: en classic, en voyage, de classic and de voyage, all on a phone.
pub const small_order = """
  \{
    "languages": \{ "en": ["en", "common"], "de": ["de", "common", "en"] },
    "shared": ["common"],
    "editions": \{ "classic": ["base"], "voyage": ["seas", "base"] },
    "screens": \{ "phone": ["1x", "2x"] }
  }
  """

// Portuguese is translated from Spanish, and Spanish from English.
pub const translated_order = """
  \{
    "languages": \{ "en": ["en"], "es": ["es", "en"], "pt": ["pt", "es", "en"] },
    "editions": \{ "classic": ["base"] },
    "screens": \{ "phone": ["1x"] },
    "translated_from": \{ "pt": "es", "es": "en" }
  }
  """

pub const heading = "card,expansion,face,back,text,hidden_deck\n"

pub const long_heading = "card,expansion,face,back,text,hidden_deck,face_same_in,back_same_in\n"

pub fn small_game() -> Fallbacks { fallbacks.parse(small_order) }

pub fn sides_of(rows: Str) -> List<Side> { cards.parse(heading + rows, small_game()) }
