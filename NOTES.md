# Notes

## Open questions about the spec
None.

## Rules that must always hold
1. On any number of processors, every job's completion time, waiting time and preemption count are
   those that stepping one quantum at a time gives.
2. A batched step never skips past an arrival, the end of a burst or a return from input/output.
3. No job is on two processors at once, and no processor is idle while a job is in the queue.
4. Every job runs for exactly the sum of its computation bursts.
5. A file is either read as written, with the same output for Windows line endings as for line feeds,
   or refused at the first line at fault, with no output. So a carriage return never hides a job or
   merges two.
6. A run may stop with an error, but it never prints a wrong number. Every percentage, throughput and
   mean is the exact value rounded to the nearest, with an exact half going up, at any size and on any
   number of processors.
7. The two lines of `--stats` count every job once, and are the same with `--plain` as without it, on
   any number of processors.

## Other rules
- At each instant these happen, in order:
  1. Jobs that arrive or return from input/output join the back of the queue, in the file's order.
  2. Jobs whose computation bursts end free their processors, and aren't preempted, even if a quantum
     ends too. Those whose next input/output burst is 0 then join the queue, in the file's order.
  3. If the queue now holds more jobs than there are free processors, every job whose quantum ends now
     is preempted. They free their processors and join the queue, in the order in which they last left
     it. Otherwise each keeps its processor for another quantum, and pays nothing.
  4. Free processors take jobs from the front of the queue. Each pays a switch, even for its first job
     or after idle time, and the job's quantum starts when that's over. A job that was just preempted
     and is taken again at once still counts a preemption, and pays the switch.
- If a turn ends at the instant it began, because the switch and the burst are both 0, those steps
  repeat at that instant. A quantum that was just renewed isn't reconsidered.
- A switch occupies only its own processor, and isn't idle time. Nothing interrupts a switch or a
  quantum. A job's waiting time is its time in the queue and its own switches.
- Jobs don't compete for input/output: any number of such bursts overlap.
- The summary's clock starts at the first arrival, so that arrival times can be timestamps.
- A computation burst of 0 still takes a turn in the queue, and pays for its switch.
- Only line feeds count toward the number of the line at fault. If that line has a stray carriage return
  and another mistake too, the carriage return is reported.
- After both settings, a job whose printable name is directly followed by `#` is told that `#` starts a
  comment. A line that begins with a setting that was already given is told that this can't be a job's
  name, if it has three or more words before any comment.
- Names are padded by their count of characters, so wide or combining ones shift their rows.
- `--time` with both `--stats` and `--plain` is two mistakes, and the message is the one for `--stats`.
