// A priority queue of the times when jobs return from input/output. Most input/output is short, so
// a new return usually belongs near the front, where a sorted array is quicker than a heap.

// A job becomes ready at `time`, for the computation burst at position `burst` in the records.
pub data Due { time: Int, burst: Int }

// This stands for nothing being due, and no simulation gets to it.
pub const not_due = Due { time: Int.max_value(), burst: 0 }

// Jobs that become ready together go in the file's order, which is also that of the records.
pub inline fn Due.is_before(self, other: Due) -> Bool {
  if @time == other.time { @burst < other.burst } else { @time < other.time }
}

const max_soon = 128

pub type DueQueue {
  // The soonest is at `top`, and they get later down to `not_due` at 0.
  soon: [Due; max_soon + 1] = [not_due; max_soon + 1],
  top: Int where 0 <= it <= max_soon = 0,

  // All of these come after those in `soon`, which is only empty if this is.
  later: Heap<Due> = Heap(),
}

pub fn DueQueue.new() -> DueQueue { DueQueue {} }

pub inline fn DueQueue.first(self) -> Due { @soon[@top] }

fn DueQueue.move_half_to_heap(edit self) {
  half = max_soon / 2
  for due in @soon[1..half + 1] { @later.push(due, Due.is_before) }
  @soon.copy_items(half + 1, 1, half)
  @top = half
}

pub inline fn DueQueue.push(edit self, due: Due) {
  if @top == max_soon { @move_half_to_heap() }
  if @later.peek() is some(first) and first.is_before(due) {
    return @later.push(due, Due.is_before)
  }

  var at = @top
  while @soon[at].is_before(due) {
    @soon[at + 1] = @soon[at]
    at -= 1
  }

  @soon[at + 1] = due
  @top += 1
}

pub inline fn DueQueue.drop_first(edit self) {
  if @top == 1 and @later.pop(Due.is_before) is some(due) { @soon[1] = due } else { @top -= 1 }
}

pub fn DueQueue.clear(edit self) {
  @top = 0
  @later.clear()
}
