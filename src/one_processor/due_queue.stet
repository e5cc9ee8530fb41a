// A priority queue of the times when jobs return from input/output. Most input/output is short, so
// a new return usually belongs near the front, where a sorted array is quicker than a heap.
import ./proofs/event { Event }

// A job becomes ready at `time`, for the computation burst at position `burst` in the records.
pub data Due { time: Int, burst: Int }

pub spec fn Due.event(self) -> Event { Event { time: @time, burst: @burst } }

// This stands for nothing being due, and no simulation gets to it.
pub const not_due = Due { time: Int.max_value(), burst: 0 }

// Jobs that become ready together go in the file's order, which is also that of the records.
pub inline fn Due.is_before(self, other: Due) -> Bool {
  if @time == other.time { @burst < other.burst } else { @time < other.time }
}

const max_soon = 128

pub type DueQueue {
  // The soonest is at `top`, and they get later down to `not_due` at 0.
  soon: [Due; max_soon + 1] = [not_due; max_soon + 1],
  top: Int where 0 <= it <= max_soon = 0,

  // All of these come after those in `soon`, which is only empty if this is.
  later: Heap<Due> = Heap(),
}
  claim @soon[0] == not_due and (@top > 0 or @later.size == 0)
  claim every at in 1..@top + 1 { @soon[at].time < not_due.time }
  claim every sooner in 1..@top + 1 {
    every at in 1..sooner { not @soon[at].is_before(@soon[sooner]) }
  }
  claim is_heap(@later.items(), Due.is_before)
  claim every due in @later.items() { due.time < not_due.time and not due.is_before(@soon[1]) }

pub spec fn count_in(dues: [Due], event: Event) -> Int { dues.count(due => due.event() == event) }

// How many times it has this event.
pub spec fn DueQueue.count(self, event: Event) -> Int {
  claim result >= 0

  count_in(@soon[1..@top + 1], event) + count_in(@later.items(), event)
}

pub fn DueQueue.new() -> DueQueue {
  claim every event: Event { result.count(event) == 0 }

  DueQueue {}
}

pub inline fn DueQueue.first(self) -> Due { @soon[@top] }

pub proof fn has_least_first(queue: DueQueue) {
  spec first = queue.first()
  claim first == not_due or (first.time < not_due.time and queue.count(first.event()) > 0)
  claim every event: Event {
    queue.count(event) == 0 or (first != not_due and not event.is_before(first.event()))
  }
}

fn DueQueue.move_half_to_heap(edit self) {
  proved require @top == max_soon
  claim @top < max_soon and every event: Event { @count(event) == (old self).count(event) }

  half = max_soon / 2
  for at in 1..half + 1 {
    invariant every event: Event {
      count_in(@later.items(), event)
        == count_in((old @later).items(), event) + count_in(@soon[1..at], event)
    }

    @later.push(@soon[at], Due.is_before)
  }

  @soon.copy_items(half + 1, 1, half)
  @top = half
}

pub inline fn DueQueue.push(edit self, due: Due) {
  require due.time < not_due.time
  claim every event: Event {
    @count(event) == (old self).count(event) + Int(event == due.event())
  }

  if @top == max_soon { @move_half_to_heap() }
  if @later.peek() is some(first) and first.is_before(due) {
    return @later.push(due, Due.is_before)
  }

  var at = @top
  spec was = @soon
  while @soon[at].is_before(due) {
    invariant 0 <= at <= @top and every kept in 0..at + 1 { @soon[kept] == was[kept] }
    invariant every moved in at + 1..@top + 1 {
      @soon[moved + 1] == was[moved] and was[moved].is_before(due)
    }

    @soon[at + 1] = @soon[at]
    at -= 1
  }

  @soon[at + 1] = due
  prove was[1..@top + 1] == was[1..at + 1] + was[at + 1..@top + 1]
  @top += 1
  prove @soon[1..@top + 1] == was[1..at + 1] + [due] + was[at + 1..@top]
}

pub inline fn DueQueue.drop_first(edit self) {
  claim (old self).first() != not_due
  claim every event: Event {
    @count(event) == (old self).count(event) - Int(event == (old self).first().event())
  }

  if @top == 1 and @later.pop(Due.is_before) is some(due) { @soon[1] = due } else { @top -= 1 }
}

pub fn DueQueue.clear(edit self) {
  claim every event: Event { @count(event) == 0 }

  @top = 0
  @later.clear()
}
