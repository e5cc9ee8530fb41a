part of ring

// Moving the cursor on by one place does what one turn does.
proof fn one_turn(entries: [Entry], quantum: Int, round: Int, cursor: Int) {
  require 0 <= cursor < entries.size
  claim queue_of(entries, quantum, round, cursor + 1)
    == queue_of(entries, quantum, round, cursor)[1..]
      + [preempted(queue_of(entries, quantum, round, cursor)[0], quantum)]
}

// The end of one round is the start of the next.
proof fn wrapped(entries: [Entry], quantum: Int, round: Int) {
  claim queue_of(entries, quantum, round, entries.size) == queue_of(entries, quantum, round + 1, 0)
}

// Moving the cursor on by some places does what that many turns do.
proof fn many_turns(
  entries: [Entry],
  quantum: Int,
  round: Int,
  cursor: Int,
  to_round: Int,
  to_cursor: Int,
  turns: Int,
) {
  require entries.size > 1, 0 <= cursor < entries.size, 0 <= to_cursor < entries.size
  require turns >= 0, turns == (to_round - round) * entries.size + to_cursor - cursor
  claim after_turns(queue_of(entries, quantum, round, cursor), quantum, turns)
    == queue_of(entries, quantum, to_round, to_cursor)
  decreases turns

  if turns == 0 {
    prove to_round == round
  } else if to_cursor > 0 {
    many_turns(entries, quantum, round, cursor, to_round, to_cursor - 1, turns - 1)
    one_turn(entries, quantum, to_round, to_cursor - 1)
  } else {
    many_turns(entries, quantum, round, cursor, to_round - 1, entries.size - 1, turns - 1)
    one_turn(entries, quantum, to_round - 1, entries.size - 1)
    wrapped(entries, quantum, to_round - 1)
  }
}

// Until the cursor comes to the entry that ends first, each turn leaves some of its burst.
proof fn turn_is_full(ring: Ring, turn: Int) {
  require ring.size() > 0, 0 <= turn < ring.distance_to_end()
  claim after_turns(ring.items(), ring.quantum, turn)[0].left > ring.quantum

  entries = ring.entries.items()
  first = ring.entries.summary
  round = ring.round + (ring.cursor + turn) / entries.size
  cursor = (ring.cursor + turn) % entries.size
  if entries.size == 1 {
    turns_alone(ring.items(), ring.quantum, turn)
  } else {
    many_turns(entries, ring.quantum, ring.round, ring.cursor, round, cursor, turn)
  }

  prove round < first.first_round or (round == first.first_round and cursor < first.first_at)
  prove entries[cursor].last_round > round
  prove entries[cursor].task.left > 0
  prove in_round(entries[cursor], ring.quantum, round).left > ring.quantum
}
