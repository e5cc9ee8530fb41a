# rrbatch

Simulates round-robin scheduling of jobs that arrive over time and block for input/output. It prints
when each job finishes, how long it waited and how often it was preempted. It advances whole rounds
at once, so its time depends on the number of bursts and not on their length.

Build it with `stet release -o out/rrbatch`.

    $ cat examples/desk.jobs
    quantum 4
    switch 1

    # name   arrival  cpu [io cpu]...
    compile  0        24
    editor   1        2 10 2 30 1
    backup   3        9 5 6

    $ out/rrbatch examples/desk.jobs
    job      completion  waiting  preemptions
    compile          56       32            5
    editor           58       12            0
    backup           51       28            3

    jobs        3
    elapsed     58 (from 0 to 58)
    running     44 (75.9%)
    switching   14 (24.1%)
    idle        0 (0.0%)
    throughput  0.05172 jobs per unit of time

- `--plain` steps one quantum at a time, and prints the same.
- `--time` times both ways, and prints that in place of the schedule. It runs each several times, so
  choose a file that `--plain` gets through soon.
- `-` as the file reads standard input.

The exit code is 1 for a mistake in the file, 2 for a wrong option or a file that can't be read, and
3 if output was lost.

## The file
`quantum` and `switch`, the cost of a context switch, come before the jobs. Every other line is a job:
a one-word name, an arrival time, and bursts that begin and end with computation. Jobs may be in any
order, and are printed in the file's. `#` starts a comment.

Times are whole numbers in any one unit. So that the clock can't overflow, a file is refused if its
latest arrival, all its bursts and a switch for every turn add up to more than 9e18.

[NOTES.md](NOTES.md) says how ties are broken, and when a switch is paid for.

## Speed
Each job is packed into one short record (src/record.stet), and the ready queue is played a round at
a time (src/rounds.stet). Rounds in which nothing happens are skipped in one step. If bursts are long,
the queue is a wide tree that knows which ones end next (src/ready_queue.stet). If they average a few
quanta, it's a list (src/short_bursts.stet).

All cores read the file and lay out the table. They also share the simulation, either by stretches
between times when the processor is sure to be idle, or by parts of a long queue. `STET_CORES=1` in
the environment keeps it to one core, and prints the same.

These are whole runs from a file to a file, on a virtual machine with four cores and AVX-512. The first
three are build farm logs of about 200 MB, which bench/farm.awk prints.

| Jobs | Time | On one core | Memory |
|-|-:|-:|-:|
| 3 million, in builds that keep the processor 90% busy | 0.5 s | 1.6 s | 120 MB |
| 3 million, nearly all ready together | 0.9 s | 1.7 s | 170 MB |
| 3 million, with bursts of about one quantum | 0.4 s | 0.9 s | 130 MB |
| 10 million, all ready together, with two bursts of up to 100 million quanta | 27 s | | 490 MB |

The last is slow because a round seldom has two events, so there's nothing to overlap or share. In this
example, batching is over 100 times as fast as stepping:

    awk 'BEGIN { print "quantum 10\nswitch 1"; for (n = 1; n <= 20000; n++) print "j" n, n, 5 * n }' |
      out/rrbatch --time -

The batched time there includes packing the jobs and unpacking their results.

## What's proved
These hold for every workload, in runs that finish.

- With `--plain`, the processor only idles while the ready queue is empty, and never past an arrival or
  a return from input/output.
- With `--plain`, each job runs for exactly the sum of its computation bursts.
- Given the time of the next arrival or return, and how many rounds pass before a burst ends, a batch
  stops short of both, and one more round wouldn't. Finding those two, and the length of a round, is
  only tested.

## What's only tested
- **That batching gives the same results as stepping:** each job's completion time, waiting time and
  preemption count, and the running, switching and idle totals. Each kind of queue is compared with
  stepping on generated workloads, whole and divided among cores. The first two rules above only hold
  for batching through this.
- That no burst ends during a batch. The tree is compared with a plain list, round by round.
- That stepping follows the rules in NOTES.md for the queue's order, switches, preemptions and waiting
  time. It's compared with an independent model that moves one unit of time at a time.
- That a simulation finishes, without overflowing. Arithmetic on times is checked as it runs, so an
  overflow would stop the program and not print a wrong number.
- Reading and packing the file, which `--plain` relies on too, and printing the table and the summary.
  The parser is compared with a plain one.
- Real size: test/large.sh checks every row of a run of two million jobs against a formula, and
  test/farm.sh compares build farm logs with `--plain`. slow/farm.sh compares one core with all of them
  on three million jobs, and is run by hand.
