// A menu's options as a forest, with a tree for each family and a level for each track. Options
// that have the same squares in their first tracks share a path, and can be ruled out together.
import ./families { EntryCount }
import ./menus { Choice }
import ./moves { Option }
import ./rows { Row }
import ./tracks { Track }

pub data Trie {
  roots: List<Node>,         // There's one for each family.
  levels: List<List<Node>>,  // Each ends with spare nodes, so that four can be read at a time.
}

type TwoBits = u8 where it < 4
type ChildCount = u8 where it <= 4

// A border is the two squares on either side of the line between this track and the last. In the
// last level, a node's one child is an option.
pub data Node {
  // The track's squares are in the low two bits. Above them is the most entries that any of the
  // node's rows has.
  bits: u8 = 0,
  left_border: TwoBits = 0,
  right_border: TwoBits = 0,
  child_count: ChildCount = 0,
  first_child: u32 = 0,
}

pub inline fn Node.squares(self) -> TwoBits { @bits & 3 }

pub inline fn Node.most_entries(self) -> EntryCount { u32(@bits >> 2) & 15 }

type Path { key: Int, option: Option }

pub fn Trie.new(choices: [Choice], family_count: Size, by_track: [Track]) -> Trie {
  var paths = List<Path>()
  for number, choice in choices {
    var key = 0
    for track in by_track { key = 4 * key + track.squares(choice.row) }
    per_family = 1 << (2 * by_track.size)
    paths.push(Path {
      key: key + choice.long_entries * per_family,
      option: moves.option_of(number, is_themed: false),
    })

    if choice.family == choice.long_entries { continue }
    paths.push(Path {
      key: key + choice.family * per_family,
      option: moves.option_of(number, is_themed: true),
    })
  }

  paths.sort_by_int(path => path.key)
  var trie = Trie {
    roots: List.filled(family_count, Node {}),
    levels: List.filled(by_track.size, List<Node>()),
  }

  var last_key = -1
  for path in paths {
    // The path leaves the last one at the first track where they differ.
    differing = (u64.wrap(path.key ^ last_key).bit_width() + 1) / 2
    trie.add(path, choices[path.option.choice()].row, by_track, max(by_track.size - differing, 0))
    last_key = path.key
  }

  for edit level in trie.levels { level.grow_by(4, Node {}) }
  trie
}

fn Trie.add(edit self, path: Path, row: Row, by_track: [Track], fork: Size) {
  entries = u8(rows.starts(row).count_ones()) << 2
  for edit level in @levels[..fork] {
    edit node = level[level.size - 1]
    node.bits = max(node.bits, entries | node.squares())
  }

  for level in fork..by_track.size {
    position = u32(@levels[level].size)
    if level == 0 {
      @roots[path.key >> (2 * by_track.size)].adopt(position)
    } else {
      above = @levels[level - 1].size - 1
      @levels[level - 1][above].adopt(position)
    }

    track = by_track[level]
    var node = Node {
      bits: entries | u8(track.squares(row)),
      left_border: u8(((row << 1) >> track.left) & 3),
      right_border: u8((row >> track.right) & 3),
    }

    if level == by_track.size - 1 { node.adopt(u32(path.option)) }
    @levels[level].push(node)
  }
}

fn Node.adopt(edit self, child: u32) {
  if @child_count == 0 { @first_child = child }
  @child_count += 1
}
