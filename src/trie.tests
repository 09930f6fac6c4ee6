import ./plan { Plan }
import ./request { Symmetry }
import ./samples { request_of }

// Lists the options below a node, each with the row that its path spells.
fn options_below(trie: Trie, plan: Plan, node: Node, level: Size, row: Row) -> List<(Option, Row)> {
  if level == plan.tracks.size { return [(Option(node.first_child), row)] }
  track = plan.tracks[level]
  trie.levels[level][node.first_child..][..node.child_count].flat_map(child => {
    squares = u32(child.squares())
    longer = row | ((squares & 1) << track.left) | ((squares >> 1) << track.right)
    expect child.left_border == ((longer << 1) >> track.left) & 3
    if track.has_two_columns() { expect child.right_border == (longer >> track.right) & 3 }
    options = options_below(trie, plan, child, level + 1, longer)
    expect options.map(option => rows.starts(option.1).count_ones()).max()
      == Int(child.most_entries())
    options
  })
}

test "each option is at the end of one path, which starts at its family and spells its row" {
  plan = Plan.new(request_of(each(2, 10, 11), 4, each(Symmetry.all), [2, 5], shortest: 2))
  menu = plan.menus[plan.steps[0].menu]
  trie = menu.trie
  for family, root in trie.roots {
    var expected = List<(Option, Row)>()
    for number, choice in menu.choices {
      if choice.long_entries == family {
        expected.push((Option(2 * number), choice.row))
      } else if choice.family == family {
        expected.push((Option(2 * number + 1), choice.row))
      }
    }

    expect options_below(trie, plan, root, 0, 0).sorted() == expected
  }
}
