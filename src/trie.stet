// A menu's options as a forest, with a tree for each family and a level for each track. Options
// that have the same squares in their first tracks share a path, and can be ruled out together.
import ./judge { Option }
import ./plan { Choice }
import ./rows { Row }
import ./tracks { Squares, Track }

pub data Trie {
  roots: List<Node>,  // There's one for each family.
  levels: List<List<Node>>,
}

// From the lowest bits up, this has the node's squares, the two squares across the border with the
// last track on the left, the same on the right, its number of children, and the first of those. In
// the last level, its one child is an option.
pub type Node { bits: u32 }

pub inline fn Node.squares(self) -> Squares { @bits & 3 }
pub inline fn Node.left_border(self) -> Squares { (@bits >> 2) & 3 }
pub inline fn Node.right_border(self) -> Squares { (@bits >> 4) & 3 }
pub inline fn Node.child_count(self) -> u32 { (@bits >> 6) & 7 }
pub inline fn Node.first_child(self) -> u32 { @bits >> 9 }

type Path { key: Int, option: Option }

pub fn Trie.new(choices: [Choice], family_count: Size, by_track: [Track]) -> Trie {
  var paths = List<Path>()
  for number, choice in choices {
    var key = 0
    for track in by_track { key = 4 * key + track.squares(choice.row) }
    per_family = 1 << (2 * by_track.size)
    paths.push(Path { key: key + choice.long_entries * per_family, option: u32(2 * number) })
    if choice.family == choice.long_entries { continue }
    paths.push(Path { key: key + choice.family * per_family, option: u32(2 * number + 1) })
  }

  paths.sort_by_int(path => path.key)
  var trie = Trie {
    roots: List.filled(family_count, Node { bits: 0 }),
    levels: List.filled(by_track.size, List<Node>()),
  }

  var last_key = -1
  for path in paths {
    // The path leaves the last one at the first track where they differ.
    differing = (u64.wrap(path.key ^ last_key).bit_width() + 1) / 2
    trie.add(path, choices[path.option >> 1].row, by_track, max(by_track.size - differing, 0))
    last_key = path.key
  }

  trie
}

fn Trie.add(edit self, path: Path, row: Row, by_track: [Track], fork: Size) {
  for level in fork..by_track.size {
    position = u32(@levels[level].size)
    if level == 0 {
      @roots[path.key >> (2 * by_track.size)].adopt(position)
    } else {
      above = @levels[level - 1].size - 1
      @levels[level - 1][above].adopt(position)
    }

    track = by_track[level]
    (left, right) = (((row << 1) >> track.left) & 3, (row >> track.right) & 3)
    var node = Node { bits: u32(track.squares(row)) | (left << 2) | (right << 4) }
    if level == by_track.size - 1 { node.adopt(path.option) }
    @levels[level].push(node)
  }
}

fn Node.adopt(edit self, child: u32) {
  if @child_count() == 0 { @bits |= child << 9 }
  @bits += 1 << 6
}
