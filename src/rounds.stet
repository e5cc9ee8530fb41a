// How many whole rounds can be batched. Both of the batched simulations go by this.
import ./packed { Settings }

// How many of the next `full_rounds` rounds end before a job is due. Each takes `length`, and the
// first ends at `first_end`.
pub fn batch_size(full_rounds: Int, due: Int, first_end: Int, length: Int) -> Int {
  require full_rounds > 0, length > 0, first_end >= 0

  // A batch skips no event, and one more round would have an event in it.
  claim 0 <= result <= full_rounds
  claim result == 0 or first_end + (result - 1) * length < due
  claim result == full_rounds or due <= first_end + result * length

  if due <= first_end { return 0 }
  if first_end + (full_rounds - 1) * length < due { return full_rounds }
  1 + (due - first_end - 1) / length
}

pub data Batch { rounds: Int, time: Int }

// The rounds that `size` ready jobs go through from `now`, if no burst ends in `full_rounds`.
//
// A job that's alone keeps the processor, so it pays for one switch and not one in each round. That
// switch is left out of the batch's time, and is charged to its next turn like any other's.
pub inline fn next_batch(
  settings: Settings,
  size: Int,
  full_rounds: Int,
  now: Int,
  due: Int,
) -> Batch {
  first_length = size * (settings.switch_cost + settings.quantum)
  length = if size == 1 { settings.quantum } else { first_length }
  rounds = batch_size(full_rounds, due, now + first_length, length)
  Batch { rounds, time: rounds * length }
}

expect [15, 16, 25, 26, 99].map(due => batch_size(3, due, 15, 10)) == [0, 1, 1, 2, 3]
