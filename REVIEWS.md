# Reviews

## 2027-01-07, of 5e89277
One bug, of speed. No wrong number and no panic was found.

### Bug: a farm that's just full takes minutes, where `--plain` takes seconds
4100 long jobs share 4096 processors, and each stops briefly for input/output every five quanta or so.
The file is 55 MB.

    awk 'BEGIN { print "quantum 10000\nswitch 50"; x = 1
      for (job = 1; job <= 4100; job++) {
        printf "w%d 0 50000", job
        for (n = 1; n < 1500; n++) { x = x * 16807 % 2147483647; printf " 50 %d", x % 100000 }
        print "" } }' > workers.jobs

| Options | Time |
|-|-:|
| `--processors 4096` | **144 s** |
| `--processors 4096 --plain`, which prints the same | 5.5 s |
| `--processors 4000` | 7.9 s |

It should take seconds. SPEC.md has batching because stepping is too slow, and here batching is 26 times
as slow as stepping. Someone sizing a farm is looking for just this number of processors. README.md
names a worst case like it, but doesn't say that `--plain` can be far quicker.

Smaller farms show it too. With the same script, 1025 jobs of 1000 bursts take 12 s on 1024 processors,
against 1.0 s with `--plain`, and 257 jobs of 4000 bursts take 8 s on 256, against 0.8 s.

### For the owner to decide
- **A log that's cut off in its last line can give a wrong schedule, with no warning.** If `a 0 24` is
  cut to `a 0 2`, with no line feed, it's simulated as a burst of 2. README.md says so. Should a missing
  last line feed get a warning?
- **A job whose name begins with `#` is left out, with no warning.** `#12 0 5`, as a log of numbered
  builds might have, is a comment. `build#12 0 5` is refused, by a message that doesn't mention the `#`.
- **A job can't be named `switch` or `quantum`.** `switch 0 5` is refused with "this setting was already
  given", and README.md doesn't say that those names are taken.

### What was tried, and held
- 77,000 small workloads on 1 to 4096 processors, with and without `--plain`, against a separate model
  written from NOTES.md. They had ties, bursts and switches of 0, and times scaled or shifted up to
  9e18. The table, the summary's times and both lines of `--stats` agreed.
- 46,000 workloads with huge bursts, quanta and switches, at powers of two and around the file's limit.
  None overflowed, and only those over the limit were refused.
- About 900 workloads of 1100 to 90,000 jobs, from a file and a pipe, with several values of
  `STET_CORES`, against `--plain` or one core.
- About 10,000 files with long or non-ASCII names, leading zeros, wide spacing, comments, CR LF, a
  byte-order mark, damaged bytes or a cut. Both parsers gave the same output or the same message.
- Logs of up to 3 million jobs, which were identical, in falling order, in waves or all returning from
  input/output together, and lines of 5 million bursts. Each took under 7 s on 1, 4 and 4096 processors.
- Wrong and repeated options, `--time` with no jobs, a full disk, closed streams, too little memory, a
  folder, a link, a file given twice over, and the program's own output as its input. A file that's
  replaced while it's read gives the old one's schedule, and one that's emptied gives exit code 2.
