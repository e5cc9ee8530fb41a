# Notes

## Open questions about the spec
None.

## Rules that must always hold
1. Every job's completion time, waiting time and preemption count are those that stepping one quantum
   at a time gives.
2. A batched step never skips past an arrival, the end of a burst or a return from input/output.
3. The processor is never idle while a job is ready.
4. Every job runs for exactly the sum of its computation bursts.
5. A file that can't be simulated is refused, with the line at fault, and nothing is printed for it.
6. A carriage return never hides a job or merges two: the file is read as written, or refused at the
   line at fault.
7. A file with Windows line endings gives exactly the same output as with line feeds alone.
8. A run may stop with an error, but it never prints a wrong number.

## Other rules
- A context switch is paid for whenever a job is put on the processor, even the first job or one that
  follows idle time. A job that keeps the processor for another quantum pays nothing.
- A job isn't preempted if its quantum ends and nobody else is ready, since it isn't switched out. Nor
  is a job whose burst ends exactly with its quantum.
- A job that arrives or returns just as a quantum ends goes ahead of the preempted job. Jobs that become
  ready at the same time queue in the file's order, whether they are arriving or returning.
- A switch is waiting time for every job that's ready, including the one being switched in. It isn't
  idle time.
- Jobs don't compete for input/output: any number of such bursts overlap.
- The summary's clock starts at the first arrival, so that arrival times can be timestamps.
- A computation burst of 0 still takes a turn in the queue, and pays for its switch.
- A job that returns from an input/output burst of 0 queues behind every job that was ready when its
  computation ended.
- The first line at fault is the one that's reported, and only line feeds count toward its number. If
  it has a stray carriage return and another mistake too, the carriage return is reported.
- Names needn't be unique. A name that isn't UTF-8, or has a control character, is refused.
- Names are padded by their count of characters, so wide or combining ones shift their rows.
