part of ring

// Moving the cursor on by some places does what that many turns do.
proof fn many_turns(
  entries: [Entry],
  quantum: Int,
  round: Int,
  cursor: Int,
  to_round: Int,
  to_cursor: Int,
  turns: Int,
) {
  require entries.size > 1, 0 <= cursor < entries.size, 0 <= to_cursor < entries.size
  require turns >= 0, turns == (to_round - round) * entries.size + to_cursor - cursor
  claim after_turns(queue_of(entries, quantum, round, cursor), quantum, turns)
    == queue_of(entries, quantum, to_round, to_cursor)
  decreases turns

  // The last turn either followed another in its round, or was the last of the round before.
  if turns > 0 and to_cursor > 0 {
    many_turns(entries, quantum, round, cursor, to_round, to_cursor - 1, turns - 1)
  } else if turns > 0 {
    many_turns(entries, quantum, round, cursor, to_round - 1, entries.size - 1, turns - 1)
  }
}

// Until the cursor comes to the entry that ends first, each turn leaves some of its burst.
proof fn turn_is_full(ring: Ring, turn: Int) {
  require ring.size() > 0, 0 <= turn < ring.distance_to_end()
  claim after_turns(ring.items(), ring.quantum, turn)[0].left > ring.quantum

  entries = ring.entries.items()
  round = ring.round + (ring.cursor + turn) / entries.size
  cursor = (ring.cursor + turn) % entries.size
  if entries.size == 1 {
    turns_alone(ring.items(), ring.quantum, turn)
  } else {
    many_turns(entries, ring.quantum, ring.round, ring.cursor, round, cursor, turn)
  }

  prove entries[cursor].last_round > round
}
