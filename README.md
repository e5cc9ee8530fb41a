# rrbatch

rrbatch shows how round-robin scheduling treats a set of jobs, for people who teach operating systems
or size a build farm. The jobs arrive over time, stop for input/output, and share one processor or
several. It prints when each job finishes, how long it waited and how often it was preempted. It skips
whole rounds in which nothing changes, which is called batching, so long bursts take it little more
time than short ones.

## The file of jobs
This is examples/desk.jobs:

    quantum 4
    switch 1

    # name   arrival  cpu [io cpu]...
    compile  0        24
    editor   1        2 10 2 30 1
    backup   3        9 5 6

Two settings come before the jobs. `quantum` is the length of a turn on a processor, and `switch` is the
cost of a context switch. Every other line is a job, with a one-word name, an arrival time and its
bursts. The bursts alternate between computation and input/output, and begin and end with computation.
So `backup` arrives at time 3, computes for 9, does input/output for 5 and computes for 6 more. Jobs may
be in any order, and `#` starts a comment.

Times are whole numbers in any one unit, and the quantum is at least 1. So that the clock can't overflow,
a file is refused if its latest arrival, all its bursts and a switch for every turn add up to more than
9e18, however many processors there are.

A name is printable UTF-8 of any length, and needn't be unique. It can't have a space, a tab or a `#` in
it, and can't be `quantum` or `switch`, though `Switch` and `quantum2` will do. So `build#12 0 5` and
`switch 0 5` are refused. But `#12 0 5` can't be told from a job that was commented out, so it's a
comment, and that job is left out with no warning.

A line ends with a line feed (LF), or with CR LF as on Windows. Any number of carriage returns may come
directly before a line feed or the end of the file. One anywhere else, even in a comment, is a mistake.
The last line needs no line feed, so a log that was cut off inside its last line may go unnoticed.

## Building and running it
Run this in the project's folder. It checks the proofs too, so the first build takes several minutes.

    stet release -o out/rrbatch

Then give the program a file of jobs, or `-` to read standard input:

    $ out/rrbatch examples/desk.jobs
    job      completion  waiting  preemptions
    compile          56       32            5
    editor           58       12            0
    backup           51       28            3

    jobs        3
    elapsed     58 (from 0 to 58)
    running     44 (75.9%)
    switching   14 (24.1%)
    idle        0 (0.0%)
    throughput  0.05172 jobs per unit of time

The jobs are printed in the file's order. [NOTES.md](NOTES.md) says what counts as waiting, how ties are
broken, and when a switch is paid for.

Percentages have one decimal place, and the throughput has at least four significant digits. Each is the
exact value rounded to the nearest, and an exact half goes up. Each percentage is rounded by itself, so
they needn't add up to 100.0.

The exit code is 1 for a mistake in the file, 2 for a wrong option or a file that can't be read, 3 if
output was lost, and 102 if memory ran out. The jobs and the longest line have to fit in memory, but
the file needn't.

## Options
- `--processors N` simulates N processors, from 1 to 4096. It's 1 if left out.
- `--stats` adds the mean and the longest waiting and turnaround times to the summary.
- `--plain` steps one quantum at a time, and prints the same.
- `--time` times both batching and stepping, and prints that in place of the schedule. The report has
  both times, how often each was measured (its rounds), and how many times faster or slower batching
  is. A simulation whose first run takes over a second isn't repeated, so its time is less sure.

They can be combined, except that `--time` can't go with `--plain` or `--stats`.

### Several processors
The processors are identical and share one ready queue. When the queue has more jobs than there are
free processors, every job whose quantum ends is preempted. A job only ever uses one processor, so here
a second one helps `compile` and `backup` most, and `editor` is still held up by its input/output:

    $ out/rrbatch --processors 2 examples/desk.jobs
    job      completion  waiting  preemptions
    compile          25        1            0
    editor           49        3            0
    backup           26        3            0

    jobs        3
    processors  2
    elapsed     49 (from 0 to 49)
    running     44 (44.9%)
    switching   6 (6.1%)
    idle        48 (49.0%)
    throughput  0.06122 jobs per unit of time

Running, switching and idle time are totals over all the processors, including any that never get a
job. They add up to N times the elapsed time, and the percentages are shares of that.

### Waiting and turnaround
Use `--stats` to compare schedules or to size a farm. While the processors keep up with the arrivals,
another one hardly changes the throughput, but it may cut the waiting a great deal.

    $ out/rrbatch --stats examples/desk.jobs | tail -n 2
    waiting     mean 24.00, longest 32
    turnaround  mean 53.67, longest 57

- A job's waiting time is the one in the table. Its turnaround is its completion time less its arrival
  time, so it includes its input/output.
- Each mean is over all the jobs in the file, even those whose names are repeated or whose times are 0.
  It's rounded to the nearest hundredth, and an exact half goes up, so 0.125 is printed as 0.13.
- `longest` is the largest time of any one job. The two lines may get theirs from different jobs.
- If the file has no jobs, both lines say `none, since there are no jobs`.

## What's proved and what's only tested
The scheduling rules are written down in src/rules, one quantum at a time. The proofs begin with the
numbers that were read from the file, and end before the results are printed. They hold for every
workload and any number of processors, in every run that finishes.

- Batching and `--plain` both give each job the completion time, waiting time and preemption count that
  the rules do. The same goes for the elapsed, running, switching and idle time.
- Every batch leaves the jobs just as stepping would, so it misses no arrival, end of a burst or return
  from input/output.
- Under the rules, no processor is idle while a job is in the queue, and no job is on two at once.
- Under the rules, each job runs for exactly the sum of its computation bursts, and finishes by 9e18.
- `--stats` counts every job once, finds the longest times, and rounds the means as described above.

Batching on one processor also makes two checks on every run, which its proof relies on. Periods of time
that were simulated separately mustn't overlap, and the running time must be the sum of the computation
bursts. If either check failed, the program would stop with an error before it printed anything. In any
run, an overflow or a number too wide for its column would stop it too, perhaps partway through the table.

The rest is only tested, on examples, generated files and logs of millions of jobs. The tests check that:

- The rules in src/rules are those in NOTES.md, and the rules for one processor and for several agree.
- The options and the file are read as written, and a file is refused only for a mistake, at its line.
- The results are printed in the right places, with the right percentages and throughput.
- A run finishes, without an overflow or a failed check. That's proved only for the simulation that
  `--plain` uses on one processor, given enough memory.
- Batching is fast, and `--time` times the right simulation in each row.

## Speed
These times are for whole runs from a file to a file, on a virtual machine with four cores and AVX-512.

### On one processor
The program uses all the machine's cores. `STET_CORES=1` in the environment keeps it to one, and it prints
the same. The first three logs are about 200 MB each, and bench/build_log.awk prints them.

| Jobs | Time | On one core | Memory |
|-|-:|-:|-:|
| 3 million, in builds that keep the processor 90% busy | 0.5 s | 1.6 s | 120 MB |
| 3 million, nearly all ready together | 0.9 s | 1.7 s | 170 MB |
| 3 million, with bursts of about one quantum | 0.4 s | 0.9 s | 130 MB |
| 10 million, all ready together, with two bursts of up to 100 million quanta | 27 s | | 490 MB |

The last is slow because two bursts seldom end in the same round, so the cores have nothing to share. In
this example, batching is over 100 times as fast as stepping:

    awk 'BEGIN { print "quantum 10\nswitch 1"; for (n = 1; n <= 20000; n++) print "j" n, n, 5 * n }' |
      out/rrbatch --time -

### On several processors
The file is read and simulated on one core. These logs have a million jobs with three bursts each on
average, and each run takes 120 to 220 MB. The first three are from bench/build_log.awk.

| Jobs | 2 processors | 64 | 4096 |
|-|-:|-:|-:|
| In builds of about 200 | 1.8 s | 2.2 s | 1.0 s |
| Nearly all ready together | 8 s | 10 s | 13 s |
| With bursts of about one quantum | 0.9 s | 0.6 s | 0.9 s |
| Arriving at random, to keep 64 processors 95% busy, or 4096 98% | | 2.7 s | 19 s |

The slow case is a farm that's just full, so that its queue keeps starting and emptying. If that happens
in every quantum, batching saves nothing, and takes up to about twice as long as `--plain`. These logs are
from `workers` in test/full_farm.sh, with a quantum of 10,000 and a switch of 50. A job that's far too
long to step through adds little to them.

| Processors | Jobs | Bursts in each | Input/output | Longest burst | Time | With `--plain` |
|-:|-:|-:|-:|-:|-:|-:|
| 256 | 257 | 4000 | 50 | 100,000 | 0.4 s | 0.3 s |
| 1024 | 1025 | 1000 | 50 | 100,000 | 0.5 s | 0.4 s |
| 4096 | 4100 | 1500 | 50 | 100,000 | 4 s | 3 s |
| 4096 | 4100 | 150 | 5000 | 10,000,000 | 31 s | 18 s |

The worst case for its size is a farm that long jobs fill exactly, while each burst of the other jobs
starts a queue, many quanta after the last. Then each burst means work for every processor. A million
such jobs of three bursts take 20 s on 64 processors, and ten thousand take 36 s on 4096.
