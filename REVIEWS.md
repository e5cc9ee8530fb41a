# Reviews

## 2027-01-07, of 5e89277
One bug, of speed. No wrong number and no panic was found.

### Bug: a farm that's just full takes minutes, where `--plain` takes seconds
4100 long jobs share 4096 processors, and each stops briefly for input/output every five quanta or so.
The file is 55 MB.

    awk 'BEGIN { print "quantum 10000\nswitch 50"; x = 1
      for (job = 1; job <= 4100; job++) {
        printf "w%d 0 50000", job
        for (n = 1; n < 1500; n++) { x = x * 16807 % 2147483647; printf " 50 %d", x % 100000 }
        print "" } }' > workers.jobs

| Options | Time |
|-|-:|
| `--processors 4096` | **144 s** |
| `--processors 4096 --plain`, which prints the same | 5.5 s |
| `--processors 4000` | 7.9 s |

It should take seconds. SPEC.md has batching because stepping is too slow, and here batching is 26 times
as slow as stepping. Someone sizing a farm is looking for just this number of processors. README.md
names a worst case like it, but doesn't say that `--plain` can be far quicker.

Smaller farms show it too. With the same script, 1025 jobs of 1000 bursts take 12 s on 1024 processors,
against 1.0 s with `--plain`, and 257 jobs of 4000 bursts take 8 s on 256, against 0.8 s.

### For the owner to decide
- **A log that's cut off in its last line can give a wrong schedule, with no warning.** If `a 0 24` is
  cut to `a 0 2`, with no line feed, it's simulated as a burst of 2. README.md says so. Should a missing
  last line feed get a warning?
- **A job whose name begins with `#` is left out, with no warning.** `#12 0 5`, as a log of numbered
  builds might have, is a comment. `build#12 0 5` is refused, by a message that doesn't mention the `#`.
- **A job can't be named `switch` or `quantum`.** `switch 0 5` is refused with "this setting was already
  given", and README.md doesn't say that those names are taken.

### What was tried, and held
- 77,000 small workloads on 1 to 4096 processors, with and without `--plain`, against a separate model
  written from NOTES.md. They had ties, bursts and switches of 0, and times scaled or shifted up to
  9e18. The table, the summary's times and both lines of `--stats` agreed.
- 46,000 workloads with huge bursts, quanta and switches, at powers of two and around the file's limit.
  None overflowed, and only those over the limit were refused.
- About 900 workloads of 1100 to 90,000 jobs, from a file and a pipe, with several values of
  `STET_CORES`, against `--plain` or one core.
- About 10,000 files with long or non-ASCII names, leading zeros, wide spacing, comments, CR LF, a
  byte-order mark, damaged bytes or a cut. Both parsers gave the same output or the same message.
- Logs of up to 3 million jobs, which were identical, in falling order, in waves or all returning from
  input/output together, and lines of 5 million bursts. Each took under 7 s on 1, 4 and 4096 processors.
- Wrong and repeated options, `--time` with no jobs, a full disk, closed streams, too little memory, a
  folder, a link, a file given twice over, and the program's own output as its input. A file that's
  replaced while it's read gives the old one's schedule, and one that's emptied gives exit code 2.

## 2027-01-07, of b71fc92
No new bug. This review looked where the one above didn't. The code is the same, so that review's bug
and its questions are still open.

### For the owner to decide
- **A large farm's log in nanoseconds can be refused, though its schedule would fit.** The limit of 9e18
  adds up all the bursts, however many processors there are. This is 24 days of one-hour jobs, and would
  end near 1.77e18 on 4096 processors, but it's refused at line 2007545. README.md gives the limit, the
  message says to use a larger unit, and the same log works in microseconds.

      awk 'BEGIN { print "quantum 10000000\nswitch 5000"; for (n = 0; n < 2100000; n++)
        printf "b%d %.0f 3600000000000\n", n, 1767225600000000000 + n * 1e9 }' |
        out/rrbatch --processors 4096 -

- **`--time` takes seven times as long as `--plain`, and prints nothing meanwhile.** README.md's example
  with 80,000 jobs takes 61 s, where one plain simulation takes 8.7 s and a batched one 12 ms. README.md
  warns of it, but SPEC.md wants large workloads timed. Should a slow simulation be run just once?

### What was tried, and held
- About 1500 workloads of 300,000 to 2 million bursts on one processor, each with three values of
  `STET_CORES` from 1 to 64, and about 3500 of 300,000 bursts on 2 to 4096 processors. They had bursts of
  0 to trillions of quanta, heavy tails, waves and shuffled arrivals. None panicked or took over 4 s. The
  half that could be stepped through matched `--plain`.
- About 3900 workloads of up to 120,000 bursts, scaled or shifted to reach the file's limit exactly.
  Every row scaled and shifted to match, `--stats` agreed with the rows, and one unit more was refused.
- About 1700 workloads with AVX2 and no AVX-512, by running under valgrind. The output was the same.
- A 4.9 GB file of 22 million jobs, with every row checked against a formula, and then with a mistake in
  its last line. A line of 2.3 GB, and 300,000 comments before the settings.
- A million jobs arriving at random, to keep 4096 processors 98% to 100% busy. Each log took under 3 s.
- Two and four runs at once on four cores, which slowed each other only in proportion.
- Input from a terminal, a socket, a named pipe, `/dev/stdin` and the middle of a file. Slow and
  non-blocking pipes, a run that's stopped and continued, output appended to the input file or cut off by
  a size limit, odd file names, and job names with emoji, joiners and wide spaces.
- `--time` on 1, 2 and 4096 processors, from standard input and at the file's limit.
