# slowdown

Compares raw benchmark timings from two builds. It discards each run's warm-up, caps its extreme
timings, and calls each benchmark **faster**, **slower**, **equivalent** or **needs more runs**.

## Running it
Build it with `stet build -o tmp/slowdown`, and give it a folder for each build. Each run is a
file, `BUILD/BENCHMARK/RUN`, with one timing on each line, in the order they were taken. Timings
are whole numbers, all in one unit, such as nanoseconds.

    mkdir -p tmp/old/parse tmp/new/parse
    for run in 1 2 3; do
      { seq 3000 -100 2100; yes 100$run | head -n 990; } > tmp/old/parse/$run
      { seq 3000 -100 2100; yes 110$run | head -n 990; } > tmp/new/parse/$run
    done
    tmp/slowdown tmp/old tmp/new

```
benchmark  verdict  change  margin  old mean  new mean  runs
parse      slower   +9.98%  ±0.81%   1002.00   1102.00   3+3
```

| Option | Meaning |
|-|-|
| `-t`, `--tolerance PERCENT` | The largest change that counts as equivalent. The default is 2. |
| `-c`, `--confidence PERCENT` | How sure each verdict has to be. The default is 99. |
| `-r`, `--runs` | Also print each run's warm-up, capped and ordinary counts, caps, mean and variance. |

It exits with 1 if any benchmark is slower, or else with 3 if any needs more runs, or else with 0.
An error exits with 2.

Start a new process for each run, and alternate the builds. If the machine was busy for all of one
build's runs and none of the other's, no statistic can tell that from a slowdown.

## How it decides
1. **Caps.** It sets aside the fastest and slowest 1% of a run's second half, rounded up, leaving
   at least one timing. The caps are the range of the rest, widened on each side by its own width
   plus 1. A timing outside them counts as the nearer cap. So a stall that's rarer than 1 in 100
   barely moves the mean, and shows in the `capped` count.
2. **Warm-up.** It sums the capped timings in blocks of a hundredth of the run, from 1 to 256
   timings each. Warm-up ends at the earliest block that minimizes the variance of the remaining
   sums divided by their count (the MSER rule), and is at most half of the run. A short last block
   has no say in that, but is counted in the mean.
3. **Evidence.** Each run gives one mean, and all weigh the same. A build's margin is Student's t
   times the standard error of those means, and the two builds' margins are added in quadrature.
   Runs are never taken to agree more closely than their own variances allow.
4. **Verdict.** A build is *slower* or *faster* if the change is beyond both its margin and the
   tolerance, and *equivalent* if the change and its whole margin are within the tolerance.
   Anything else *needs more runs*, as does a build with fewer than two.

## Speed
A nightly comparison of 400 cached runs of a million timings (2 GB) takes about 0.13 s and 5 MB on
four cores of a 2.1 GHz Xeon, or 0.5 s on one. Half of that is the system copying the files. With
AVX2 in place of AVX-512, it takes 0.2 s. To write that load and time it:

    stet build bench/nightly.stet -o tmp/nightly && tmp/nightly tmp/load
    time tmp/slowdown tmp/load/old tmp/load/new

Each core takes one run at a time, and reads it in one of two ways, which give the same answer.
- **Streamed.** A sample of the file says where the percentiles are likely to be. Vector code then
  reads 8 or 16 lines at a time (src/lines.stet), sums the timings that are sure to be ordinary, and
  holds the other few percent until the caps are known (src/sieve.stet). The sample only affects the
  speed: if it misled, the run is streamed again with more held, and failing that is read whole.
- **Whole,** at a little over 8 bytes a timing and a quarter of the speed. That's for a file under
  256 KB, a run of under 25,600 timings, and one whose timings are often 100 million or more, or
  whose caps are 2^27 apart.

## What's proved, and what's tested
Proved, for every call that returns:
- For a run that's read whole, the warm-up, capped and ordinary counts add up to its number of
  timings. The capped ones are exactly those after warm-up that are outside the caps, and warm-up is
  at most half of the run.
- For a streamed run, the counts add up to the size of the sieve's blocks and what's left after
  them, and warm-up is at most half of that.
- If either build has fewer than two runs, the verdict is "needs more runs".
- Swapping the two builds' runs swaps faster with slower, and changes no other verdict.
- "Slower" always has the higher mean, and "faster" the lower.

Only tested:
- For a streamed run, that each timing reaches the sieve once, that the capped ones are exactly
  those outside the caps, and that its summary is the one that reading it whole gives.
- The caps, the end of warm-up, the counts, the mean and the variance match the plain version, in
  src/plain.tests. test/plain_version.py checks the built program in the same way, on runs of up to
  a million timings.
- The margins, the t values, and how seldom simulated noise gets a wrong verdict. The confidence
  assumes that runs are independent, and that their means are roughly normal.
- Reading the folders and files, the printed tables and the exit codes.

Overflow and indexes that aren't proved safe are checked at run time, apart from the sums in
vector lanes, which are sized so that they can't overflow. A block's are tested at their limit.
