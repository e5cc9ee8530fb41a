# rrbatch

Simulates round-robin scheduling of jobs that arrive over time and block for input/output, on one
processor or several. It prints when each job finishes, how long it waited and how often it was
preempted. It advances whole rounds at once, so its time depends on the number of bursts and not on
their length.

Build it with `stet release -o out/rrbatch`.

    $ cat examples/desk.jobs
    quantum 4
    switch 1

    # name   arrival  cpu [io cpu]...
    compile  0        24
    editor   1        2 10 2 30 1
    backup   3        9 5 6

    $ out/rrbatch examples/desk.jobs
    job      completion  waiting  preemptions
    compile          56       32            5
    editor           58       12            0
    backup           51       28            3

    jobs        3
    elapsed     58 (from 0 to 58)
    running     44 (75.9%)
    switching   14 (24.1%)
    idle        0 (0.0%)
    throughput  0.05172 jobs per unit of time

- `--processors N` simulates N processors, from 1 to 4096. It's 1 if left out.
- `--plain` steps one quantum at a time, and prints the same.
- `--stats` adds the mean and the longest waiting and turnaround times to the summary.
- `--time` times both ways, and prints that in place of the schedule. A simulation whose first run
  takes over a second is run just that once, so its time is less sure. A quicker one is repeated. The
  report has both times, each one's count of rounds, and how many times faster or slower batching is.
- `-` as the file reads standard input.

Percentages have one decimal place, and the throughput has at least four significant digits. Each is the
exact value rounded to the nearest, and an exact half goes up. Each percentage is rounded by itself, so
they needn't add up to 100.0.

The exit code is 1 for a mistake in the file, 2 for a wrong option or a file that can't be read, 3 if
output was lost, and 102 if memory ran out. The jobs and the longest line have to fit in memory, but
the file needn't.

## Waiting and turnaround
`--stats` prints all of the above, and then two more lines:

    $ out/rrbatch --stats examples/desk.jobs | tail -n 3
    throughput  0.05172 jobs per unit of time
    waiting     mean 24.00, longest 32
    turnaround  mean 53.67, longest 57

- A job's waiting time is the one in the table. Its turnaround is its completion time less its arrival
  time, so it includes its input/output.
- Each mean is over all the jobs in the file, even those whose names are repeated or whose times are 0.
  It's rounded to the nearest hundredth, and an exact half goes up, so 0.125 is printed as 0.13.
- `longest` is the largest time of any one job. The two lines may get theirs from different jobs.
- If the file has no jobs, both lines say `none, since there are no jobs`.

Use these to compare schedules or to size a farm. While the processors keep up with the arrivals,
another one hardly changes the throughput, but it may cut the waiting a great deal.

`--stats` works with `--plain`, with `--processors` and on standard input. `--time` prints no schedule,
so giving both is a wrong option.

## Several processors
The processors are identical and share one ready queue. A job only ever uses one of them, so here a
second processor helps `compile` and `backup` most, and `editor` is still held up by its input/output:

    $ out/rrbatch --processors 2 examples/desk.jobs
    job      completion  waiting  preemptions
    compile          25        1            0
    editor           49        3            0
    backup           26        3            0

    jobs        3
    processors  2
    elapsed     49 (from 0 to 49)
    running     44 (44.9%)
    switching   6 (6.1%)
    idle        48 (49.0%)
    throughput  0.06122 jobs per unit of time

Running, switching and idle time are totals over all the processors, including any that never get a
job. They add up to N times the elapsed time, and the percentages are shares of that. When the queue
has more jobs than there are free processors, every job whose quantum ends is preempted.
[NOTES.md](NOTES.md) has the exact rules.

## The file
`quantum` and `switch`, the cost of a context switch, come before the jobs. Every other line is a job:
a one-word name, an arrival time, and bursts that begin and end with computation. Jobs may be in any
order, and are printed in the file's. `#` starts a comment.

A name is printable UTF-8 of any length, and needn't be unique. It can't have a space, a tab or a `#` in
it, and can't be `quantum` or `switch`, though `Switch` and `quantum2` will do. So `build#12 0 5` and
`switch 0 5` are refused. But `#12 0 5` can't be told from a job that was commented out, so it's a
comment, and that job is left out with no warning.

A line ends with a line feed (LF), or with CR LF as on Windows. Any number of carriage returns may come
directly before a line feed or the end of the file. One anywhere else, even in a comment, is a mistake.
The last line needs no line feed, so a log that was cut off inside its last line may go unnoticed.

Times are whole numbers in any one unit. So that the clock can't overflow, a file is refused if its
latest arrival, all its bursts and a switch for every turn add up to more than 9e18.

[NOTES.md](NOTES.md) says how ties are broken, and when a switch is paid for.

## Speed
For one processor, each job is packed into one short record (src/record.stet), and the ready queue is
played a round at a time (src/rounds.stet). Rounds in which nothing happens are skipped in one step. If
bursts are long, the queue is a wide tree that knows which ones end next (src/ready_queue.stet). If
they average a few quanta, it's a list (src/short_bursts.stet).

All cores read the file and lay out the table. They also share the simulation, either by stretches
between times when the processor is sure to be idle, or by parts of a long queue. `STET_CORES=1` in
the environment keeps it to one core, and prints the same.

These are whole runs from a file to a file, on a virtual machine with four cores and AVX-512. The first
three are build farm logs of about 200 MB, which bench/build_log.awk prints.

| Jobs | Time | On one core | Memory |
|-|-:|-:|-:|
| 3 million, in builds that keep the processor 90% busy | 0.5 s | 1.6 s | 120 MB |
| 3 million, nearly all ready together | 0.9 s | 1.7 s | 170 MB |
| 3 million, with bursts of about one quantum | 0.4 s | 0.9 s | 130 MB |
| 10 million, all ready together, with two bursts of up to 100 million quanta | 27 s | | 490 MB |

The last is slow because a round seldom has two events, so there's nothing to overlap or share. In this
example, batching is over 100 times as fast as stepping:

    awk 'BEGIN { print "quantum 10\nswitch 1"; for (n = 1; n <= 20000; n++) print "j" n, n, 5 * n }' |
      out/rrbatch --time -

The batched time there includes packing the jobs and unpacking their results.

### With several processors
While jobs wait, they go round in a fixed order and so do the processors, so all the turns until the
next arrival, return or last turn of a burst pass in one step (src/farm_batched.stet). While none waits,
each job runs straight to the end of its burst. The file is read and simulated on one core.

These are whole runs of a million jobs with three bursts each on average, on the same kind of machine.
Each takes 120 to 220 MB. The first three logs are bench/build_log.awk's.

| Jobs | 2 processors | 64 | 4096 |
|-|-:|-:|-:|
| In builds of about 200 | 1.8 s | 2.2 s | 1.0 s |
| Nearly all ready together | 8 s | 10 s | 13 s |
| With bursts of about one quantum | 0.9 s | 0.6 s | 0.9 s |
| Arriving at random, to keep 64 processors 95% busy, or 4096 98% | | 2.7 s | 19 s |

The slow case is a farm that's just full. Each time its queue starts, every job that has had a quantum
renewed since the last time is visited. If that happens in every quantum, batching saves nothing, and
takes up to about twice as long as `--plain`. These logs are from `workers` in test/full_farm.sh, with
a quantum of 10,000 and a switch of 50. A job that's far too long to step through adds little to them.

| Processors | Jobs | Bursts in each | Input/output | Longest burst | Time | With `--plain` |
|-:|-:|-:|-:|-:|-:|-:|
| 256 | 257 | 4000 | 50 | 100,000 | 0.4 s | 0.3 s |
| 1024 | 1025 | 1000 | 50 | 100,000 | 0.5 s | 0.4 s |
| 4096 | 4100 | 1500 | 50 | 100,000 | 4 s | 3 s |
| 4096 | 4100 | 150 | 5000 | 10,000,000 | 31 s | 18 s |

The worst case for its size is a farm that long jobs fill exactly, while each burst of the other jobs
starts a queue, many quanta after the last. Then every burst visits every processor. A million such
jobs of three bursts take 20 s on 64 processors, and ten thousand take 36 s on 4096.

## What's proved
The proofs begin with the numbers that were read for each job, and end with the simulation's results.
Reading the file, passing those results to the table and the summary, and printing them are only tested,
except where a rule below says otherwise. The proofs hold for every workload, on any number of cores,
but say nothing of how long a run takes.

An ordinary run is one without `--plain` or `--time`.

### For one processor
src/rules.stet states the rules in NOTES.md as steps of one quantum at most.

- **Batching gives the same results as stepping.** Each job's completion time, waiting time and
  preemption count are those that the rules give, in an ordinary run and with `--plain`. So are the
  summary's end and its switching time, and with `--plain` its running and idle time. That covers
  packing the jobs, both kinds of queue, and both ways of sharing the work among cores. For an
  ordinary run it's a promise about runs that finish.
- A batch of rounds has no arrival, no end of a burst and no return from input/output in it. Every
  round and every batch leaves its jobs just as stepping would.
- Under the rules, the processor only idles while no job is ready, and never past the time when one is
  due. No job has its turn ahead of one that became ready earlier.
- Under the rules, each job runs for exactly the sum of its computation bursts, and spends the rest of
  its time waiting or in input/output.
- If a file is accepted, no time in its schedule is later than 9e18.
- With `--plain`, a job that breaks the file's limit is refused, and one within it isn't refused for
  its length. Simulating an accepted file always finishes, given the memory, and never overflows or
  stops on an error.

### For several processors
src/farm_rules.stet states the rules for any number of processors, also as steps of one quantum at most.

- **Batching gives the same results as stepping,** in every run that finishes. Each job's completion
  time, waiting time and preemption count are those that the rules give, in an ordinary run and with
  `--plain`. So are the summary's start and end, and its running, switching and idle time.
- Every batch leaves the jobs just as stepping would. Under the rules, the clock never passes an
  arrival, a return or the end of a turn that hasn't been dealt with.
- Under the rules, no job is on two processors at once, or on one and in the queue. No processor is
  idle while a job is in the queue.
- Under the rules, each job runs for exactly the sum of its computation bursts, and spends the rest of
  its time waiting or in input/output. The running time is the sum of all those bursts, and with the
  switching and idle time it adds up to N times the elapsed time.
- If a file is accepted, no job finishes or returns later than 9e18, and the clock never passes that.

### For both
- `--plain` never runs a batched simulation, and an ordinary run never runs a plain one. Every
  simulation has the number of processors that was asked for.
- **`--stats` sums up the schedule that the rules give,** in every run that finishes. For waiting and for
  turnaround, the count, the total and the longest time are exactly those of all the jobs, each taken
  once. So they're the same with `--plain` as without it.
- A mean is the total over the count, to the nearest hundredth, and an exact half goes up. It's never
  negative or more than the longest time, and only a file with no jobs has no mean.
- Those figures are worked out and passed on to be printed when `--stats` is given, and never otherwise.
- The division that percentages and the throughput use gives the nearest figure with the places that
  were asked for, and an exact half goes up. Giving it the right times and places, and writing out its
  digits, are only tested.
- The fast way to read a run of digits gives the number that they spell. A number that fits its
  column is written as its decimal digits, after spaces. Finding the digits in a line, and giving each
  number its column, are only tested.
- Neither parser accepts a line that has a stray carriage return. That they're given every line of the
  file, report the right one, and accept the line endings that are allowed, is only tested.

## What's checked on every run
An ordinary run on one processor stops with an error, before it prints anything, if either of these
fails. The proofs rely on them, and that they never fail is only tested.

- Each stretch that was simulated by itself begins after the one before it has ended.
- The time that was neither idle nor spent switching is the sum of the computation bursts. Given that,
  the summary's running and idle time are proved to be right too.

On any number of processors, arithmetic on times is checked as it runs, and each number is checked to
fit its column. So an overflow or a column that's too narrow would stop the program, perhaps partway
through the table, and not print a wrong number.

## What's only tested
- That an ordinary run on one processor finishes, without overflowing on the way or failing one of its
  own checks. Workloads that reach the limit, and are far too long to step through, are compared with a
  simple model that skips rounds.
- That a run on several processors finishes without overflowing, with or without `--plain`. Ordinary
  runs are tried on workloads that reach the limit, and with a copy of every job for each processor,
  which has to give the schedule of one.
- That enough rounds are skipped: bursts of a quadrillion quanta finish within a test's time limit.
- That batching a farm that's just full takes at most about twice as long as `--plain`.
  test/full_farm.sh times 32 such logs, and allows 2.5 times as long.
- That src/rules.stet says what NOTES.md does. Stepping is compared with examples worked out by hand,
  and with an independent model that moves one unit of time at a time.
- That src/farm_rules.stet does too, and that on one processor the two agree. It fills free processors
  before it preempts, which comes to the same. Stepping is compared with a model that takes the four
  steps in NOTES.md as they're written, one unit of time at a time.
- Reading the file: turning its lines into names and numbers, in order, and refusing it at the right
  line, and that an ordinary run refuses no file that's within the limit. `--plain` has its own parser
  and doesn't pack the jobs, and the two are compared on generated and damaged files. Files with
  carriage returns anywhere are compared with the same files without them. Several processors always
  use that plain parser.
- That `--processors` refuses anything but a number from 1 to 4096.
- Printing the table and the summary, which both ways share, the columns' widths, and putting each name
  beside its row. Printed percentages and throughputs are compared with their exact values, at and
  around halves.
- That `--stats` finishes without overflowing, prints each figure in its place, and is refused with
  `--time`. Its lines are compared with ones worked out from the printed table and the file's arrivals,
  on generated files and, in test/stats.sh, on logs of up to a million jobs.
- That `--time` times the right simulation in each row, and runs a slow one just once.
- Real size: test/large.sh checks every row of a run of two million jobs against a formula, and
  test/build_logs.sh compares build farm logs with `--plain`. slow/farm.sh compares one core with all of
  them on three million jobs, and is run by hand. test/huge_file.sh finds an early mistake in a file
  that's larger than memory, and test/line_endings.sh tries carriage returns in a log of 200,000 jobs.
  test/processors.sh compares logs with `--plain` on 2, 64 and 4096 processors, and runs a million jobs
  on 64.
