# rrbatch

Simulates round-robin scheduling of jobs that arrive over time and block for input/output. It prints
when each job finishes, how long it waited and how often it was preempted. It advances whole rounds
at once, so its time depends on the number of bursts and not on their length.

Build it with `stet release -o out/rrbatch`.

    $ cat examples/desk.jobs
    quantum 4
    switch 1

    # name   arrival  cpu [io cpu]...
    compile  0        24
    editor   1        2 10 2 30 1
    backup   3        9 5 6

    $ out/rrbatch examples/desk.jobs
    job      completion  waiting  preemptions
    compile          56       32            5
    editor           58       12            0
    backup           51       28            3

    jobs        3
    elapsed     58 (from 0 to 58)
    running     44 (75.9%)
    switching   14 (24.1%)
    idle        0 (0.0%)
    throughput  0.05172 jobs per unit of time

- `--plain` steps one quantum at a time, and prints the same.
- `--time` times both ways, and prints that in place of the schedule. It runs each several times, so
  choose a file that `--plain` gets through soon.
- `-` as the file reads standard input.

The exit code is 1 for a mistake in the file, 2 for a wrong option or a file that can't be read, and
3 if output was lost.

## The file
`quantum` and `switch`, the cost of a context switch, come before the jobs. Every other line is a job:
a one-word name, an arrival time, and bursts that begin and end with computation. Jobs may be in any
order, and are printed in the file's. `#` starts a comment.

Times are whole numbers in any one unit. So that the clock can't overflow, a file is refused if its
latest arrival, all its bursts and a switch for every turn add up to more than 9e18.

[NOTES.md](NOTES.md) says how ties are broken, and when a switch is paid for.

## Speed
The ready queue is a circle with a cursor (src/ring.stet), kept in a B-tree that knows which burst
ends next (src/tree.stet). A batch of any length only moves the cursor and a count of rounds, and each
arrival, end of a burst or return from input/output takes logarithmic time.

These are whole runs on a virtual machine, with two computation bursts for each job.

| Jobs | Time | Memory |
|-|-:|-:|
| 2 million, with a few ready at a time | 1 s | 0.2 GB |
| 2 million, all ready together, with bursts of up to 100 million quanta | 6 s | 0.4 GB |
| 10 million of those | 44 s | 1.7 GB |
| 2 million, most ready together, with bursts of one quantum | 3 s | 0.4 GB |

The last has nothing to batch, and `--plain` does it in 1 s. In this example, batching is over 100
times as fast:

    awk 'BEGIN { print "quantum 10\nswitch 1"; for (n = 1; n <= 20000; n++) print "j" n, n, 5 * n }' |
      out/rrbatch --time -

## What's proved
These hold for every workload, in runs that finish.

- Batching gives each job the same completion time, waiting time and preemption count as stepping one
  quantum at a time, and the same running, switching and idle totals.
- No burst ends during a batch, and a batch ends before the next arrival or return from input/output.
- The processor only idles while the ready queue is empty, and never past an arrival or a return.
- Stepping runs each job for exactly the sum of its computation bursts. For batching, that rests on its
  having the same results.

## What's only tested
- That stepping follows the rules in NOTES.md for the queue's order, switches, preemptions and waiting
  time. It's compared with an independent model that moves one unit of time at a time.
- That a simulation finishes, without overflowing. Arithmetic is checked as it runs, so an overflow
  would stop the program and not print a wrong number.
- Reading the file, and printing the table and the summary.
- Real size: test/large.sh checks every row of a run of two million jobs against a formula.
