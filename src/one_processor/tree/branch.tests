fn branch_of(sizes: [Int]) -> Branch<u16> {
  var branch = Branch<u16>()
  for child, size in sizes { branch.push(u32(child), size, u16(100 - child)) }
  branch
}

// Each child's leaf and size.
fn Branch.contents(self) -> List<(Int, Int)> {
  List.filled_by(@children, child => (Int(@leaves[child]), @child_size(child)))
}

test "a position at a boundary goes in the earlier child, and never in one that's not in use" {
  branch = branch_of([2, 0, 3])
  expect List.filled_by(6, at => branch.child_for(u16(at))) == [0, 0, 0, 2, 2, 2]
}

test "children can be resized, split and sliced" {
  var branch = branch_of([2, 0, 3])
  branch.resize_child(0, 5)
  branch.resize_child(2, -1)
  branch.split_child(0, 4, 9)
  expect branch.contents() == [(0, 4), (9, 3), (1, 0), (2, 2)]
  expect branch.size() == 9 and branch.first_round() == 98
  expect branch.slice(1, 4).contents() == [(9, 3), (1, 0), (2, 2)]
}

test "a branch can be filled" {
  var branch = branch_of(List.filled(max_children - 1, capacity))
  branch.split_child(each(0, max_children - 2), 1, 99)
  expect branch.size() == (max_children - 1) * capacity
  expect branch.child_for(branch.size()) == max_children - 1
}
