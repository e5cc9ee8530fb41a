import random

data Listed { size: u16, first_round: u16 }

fn expect_same(edit trunk: Trunk<u16>, list: [Listed]) {
  round = list.map(branch => branch.first_round).min() else panic("there's a branch")
  var ending = List<Int>()
  trunk.find_endings(round, edit ending)
  expect ending
    == List.filled_by(list.size, place => place).filter(place => list[place].first_round == round)
  expect trunk.first_round() == round

  trunk.summarize()
  expect trunk.first_round() == round
  var start = 0, by_place = Cursor {}, by_position = Cursor {}, by_branch = Cursor {}
  for place, branch in list {
    expect trunk.start_of(edit by_place, place) == start
    found = Cursor { index: place, start }
    if place == ending[0] { expect trunk.first_ending(round) == found }

    // At a boundary, a new entry goes in the earlier branch.
    for position in start + Int(place > 0)..=start + branch.size {
      trunk.seek(edit by_branch, position)
      expect trunk.branch_for(edit by_position, position) == found and by_branch == found
    }

    start += branch.size
  }
}

test "agrees with a plain list of branches, over several groups" {
  var rng = random.new(each(u64(1), 2, 3)), trunk = Trunk<u16>(), list = List<Listed>()
  while list.size < 3 * capacity {
    branch = Listed { size: u16(rng.below(3)), first_round: u16(rng.below(400)) }
    place = rng.below(list.size + 1)
    if place == list.size or rng.below(2) == 0 {
      trunk.insert(place, 0, branch.size, branch.first_round)
      list.insert(place, branch)
    } else {
      trunk.set(place, branch.size, branch.first_round)
      list[place] = branch
    }

    if rng.below(3) == 0 { expect_same(edit trunk, list) }
  }
}
