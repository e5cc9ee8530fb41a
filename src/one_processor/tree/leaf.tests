import random

data Listed { last_round: Int, burst: Int }

fn Leaf.listed(self) -> List<Listed> {
  List.filled_by(@ranks.count(rank => rank != free), rank => {
    slot = @ranks.find(i8(rank)) else panic("the ranks have a gap")
    Listed { last_round: @last_rounds[slot].int(), burst: @bursts[slot].int() }
  })
}

fn expect_ending_taken(edit leaf: Leaf<u16, u32>, edit list: List<Listed>) {
  round = least(leaf.last_rounds)
  expect list.map(entry => entry.last_round).min() == Int(round)

  var expected = List<(Int, Int, Int)>(), endings = [Ending {}; capacity]
  for rank, entry in list {
    if entry.last_round == round { expected.push((expected.size, rank, entry.burst)) }
  }

  count = leaf.take_ending(round, Ending {}, edit endings)
  expect count == expected.size
  expect expected == List.filled_by(count, place => {
    (place, endings[place].passed + place, leaf.burst(endings[place].slot))
  })

  list.retain(entry => entry.last_round != round)
}

test "agrees with a plain list, whether many rounds tie or few" (seed: u64, rounds: u8) {
  var rng = random.new(seed), leaf = Leaf<u16, u32>(), list = List<Listed>()
  for burst in 0..200 {
    if list.size == capacity {
      at = rng.below(capacity + 1)
      rest = leaf.split_off(at)
      var joined = copy leaf
      joined.append(rest)
      expect joined.listed() == list
      expect rest.listed() == list.split_off(at)
    } else if list.is_empty() or rng.below(10) > 0 {
      at = rng.below(list.size + 1)
      list.insert(at, Listed { last_round: rng.below(1 + Int(rounds)), burst })
      leaf.insert(at, u16(list[at].last_round), u32(burst))
    } else {
      expect_ending_taken(edit leaf, edit list)
    }

    expect leaf.listed() == list
  }
}

test "rebasing leaves the free slots free" {
  var leaf = Leaf<u16, u32>()
  leaf.insert(0, 65_534, 7)
  leaf.rebase(65_000)
  var endings = [Ending {}; capacity]
  expect leaf.take_ending(534, Ending {}, edit endings) == 1
  expect least(leaf.last_rounds) == 65_535
}
