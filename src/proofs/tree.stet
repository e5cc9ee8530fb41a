part of tree

// One child's entries come after those of the earlier children, and before the later ones'.
proof fn around_child(children: [Tree], at: Int) {
  require 0 <= at < children.size
  claim entries_below(children[..at + 1]) == entries_below(children[..at]) + children[at].items()
  claim entries_below(children)
    == entries_below(children[..at]) + children[at].items() + entries_below(children[at + 1..])
}

proof fn summary_with_inserted(summary: Summary, entries: [Entry], at: Size, entry: Entry) {
  require summarizes(summary, entries), at <= entries.size
  claim if summary.with_inserted(at, entry.last_round) returns grown {
    summarizes(grown, entries[..at] + [entry] + entries[at..])
  }
}
