# slowdown

slowdown tells you whether a new build of your program is really slower than the old one, or whether
the test machine was just busy. You run your benchmarks several times on each build, and save the
time of every iteration. It then calls each benchmark **faster**, **slower**, **equivalent** or
**needs more runs**, and its exit code can fail a nightly job.

Comparing two averages isn't enough for that, for three reasons. A program is often slow when it
starts, so slowdown finds that *warm-up* in each run and discards it. One interruption can outweigh
thousands of timings, so it *caps* the extreme ones at a limit that it takes from the run. And two
runs of the same build differ, so it only reports a change that's larger than their differences can
explain.

## A first comparison
Give each build a folder, with a folder inside it for each benchmark. Each run is a file there,
`BUILD/BENCHMARK/RUN`, with one timing on each line, in the order they were taken. Timings are whole
numbers, all in one unit, such as nanoseconds. Each build needs at least two runs.

From the top of this project, these commands build the program, make up three runs of each build,
and compare them:

    stet build -o tmp/slowdown
    mkdir -p tmp/old/parse tmp/new/parse
    for run in 1 2 3; do
      { seq 3000 -100 2100; yes 100$run | head -n 990; } > tmp/old/parse/$run
      { seq 3000 -100 2100; yes 110$run | head -n 990; } > tmp/new/parse/$run
    done
    tmp/slowdown tmp/old tmp/new

```
benchmark  verdict  change  margin  old mean  new mean  runs
parse      slower   +9.98%  ±0.81%   1002.00   1102.00   3+3
```

The new build takes 9.98% longer, give or take a *margin* of 0.81% of the old time. That's beyond
both the margin and the *tolerance*, which is 2%, so it's slower. The ten slow timings that start
each run were discarded as warm-up.

The command exits with 1 if any benchmark is slower, or else with 3 if any needs more runs, or else
with 0. An error exits with 2.

When you take real runs, start a new process for each, and alternate the builds. Give every run
thousands of timings, make it more than twice as long as its warm-up, and make both builds' runs
about equally long. Let them finish, and keep other files out of their folders. [Limits](#limits)
says what goes wrong otherwise.

| Option | Meaning |
|-|-|
| `--more-old FOLDER`, `--more-new FOLDER` | A further folder of that build's runs. Each may be given any number of times. |
| `-t`, `--tolerance PERCENT` | The largest change that counts as equivalent. The default is 2. |
| `-c`, `--confidence PERCENT` | How sure each verdict has to be. The default is 99. |
| `-p`, `--plan` | Also print how many more runs to take, and which runs are odd. |
| `-r`, `--runs` | Also print each run's warm-up, capped and ordinary counts, caps, mean and variance. |

A benchmark or a run whose name starts with a dot is skipped, and named on standard error, as in
`slowdown: skipped old/.NET startup`. That doesn't change the exit code.

## When a verdict is withheld
A verdict that would mislead becomes "needs more runs", for the exit code too. A line after the
table gives each reason, with the old build's figure and the new one's. More runs alone may not
help.

    parse: not settled, late mean 1001.00 to 1201.00
    parse: stalls, uncapped mean 1401.00 to 500001201.00
    parse: spikes, ordinary mean 1386.77 to 1449.00

- **Not settled:** the last quarter of the runs doesn't bear the verdict out. Make each run longer,
  or warm up before you start timing. If a build keeps slowing down as it runs, look for a leak.
  Noise can also cause this when the change is close to the tolerance or to its margin, and longer
  runs help there too.
- **Stalls:** the timings that the caps leave out make one build slower, which is the one with the
  higher figure. Use `--runs` to see which runs have capped timings, and find what pauses them, such
  as garbage collection or I/O. If it's the machine, run both builds again on a quiet one. If it's
  the build, fix it, or judge the cost by the two figures.
- **Spikes:** without the capped timings, the runs don't bear the verdict out. The two figures
  compare the builds without them. Use `--runs` to see which runs have capped timings. If the
  machine was busy, run both builds again on a quiet one. If one build still has more, they're its
  own: fix them, or count them as a cost of that build.

## How many more runs to take
`--plan` adds a row for each benchmark that needs more runs. The counts are further runs, old+new.

    benchmark  more for a verdict  more for precision
    parse                     0+1               12+18
    sort                      8+7            too many

    sort: new run 3 is odd, mean 1650.00 against 1100.00

Each count reaches the lowest *goal* that will do, from 2 to 2000 runs. A build with fewer is
brought up to the goal, and one with more keeps them all. Its mean stays as it is today, and so does
its *spread*, which is the variance of its runs' means, or the least that their own variances allow,
whichever is greater.
- **More for a verdict:** today's change would be faster, slower or equivalent, with the margin at
  that goal.
- **More for precision:** the margin would be at most half of the tolerance, as a share of the lower
  mean. That settles most changes, whatever this one turns out to be. It may be the smaller count,
  or `0+0`.

Where no goal will do, the cell is `too many`. There's no estimate for a verdict that's `withheld`,
or if a build has fewer than two runs. Then `at least 2+0` gives what brings both to two.

**Take the planned runs in one go,** on the same day and machine as the first ones if you can, and
then ask once. Leave them in a fresh folder, laid out like the first, and name it with `--more-old`
or `--more-new`. They may be numbered from 1 again.

    slowdown mon/old mon/new --more-old tue/old --more-new tue/new

A build's runs are those in all of its folders, and they all weigh the same. A folder may have
benchmarks that the others lack, or none at all. A build's first folder is number 1, and its further
ones follow in the order given. A run in a further folder is called by that number, a slash and its
name, such as `2/1`, in `--runs` and in a line on an odd run. It's an error if two of a build's runs
of a benchmark are the same file, as through a link, or when a folder is given twice.

**Find out why a run is odd before you replace it.** In a build with five or more runs, a run is
*odd* if the spread of the others is less than a tenth of the spread with it. Its line gives its
mean and theirs, and it still counts in everything. The machine may have been busy, but the build
may really be slow now and then, and replacing the run would hide that. If the two means are close,
it's the run's own variance that's odd, which `--runs` shows.

## Limits
In each of these cases the program follows its rules, and can still mislead you. It prints no
warning unless one is mentioned.

### How the runs were taken
- If the machine was busy for all of one build's runs and none of the other's, no statistic can tell
  that from a slowdown.
- Runs from different days or machines can only be combined if each day or machine has as many runs
  of one build as of the other, whatever a plan says. Otherwise a slow day counts against the build
  that ran more on it: taking a plan's `0+7` on a day that's 10% slower can make an unchanged build
  "slower" by 7%. So take an uneven plan's runs on the same day and machine as the first ones, or
  else start again with as many of each build.
- The caps hide more of a short run, and can keep a stall out of its mean even if that's much more
  common than 1 in 100. So runs of different lengths don't compare. If both builds take 1000, and
  10000 in every 20th timing, runs of 2,000 timings are 45% "slower" than runs of 40.
- A unit that's coarser than the tolerance still gets a verdict. Timings that are all 10 in both
  builds are "equivalent", though in whole milliseconds they may stand for 10.0 and 10.9.
- Every file in a benchmark's folder counts as a run, unless its name starts with a dot. That goes
  for a copy of a run, and for a stray file that holds a number, such as a `pid` file.
- An unfinished run is read as it is, even if it's cut off inside a number.

### Confidence
- Runs that fall into two speeds beat the confidence, most of all with two or three runs a build.
  When each run took 1000 or 1100 at random, about 1 unchanged benchmark in 10 was called faster or
  slower with two runs a build, and 1 in 30 with three.
- The confidence is for each benchmark, and isn't raised when there are many.
- If you add a run and ask again until there's a verdict, each try is another chance for noise to
  pass as a change. Unchanged benchmarks are then called faster or slower much more often than the
  confidence says.

### Warm-up
- A warm-up that's longer than half of its run counts in the mean, and so can one that's small
  beside the noise. If it reaches the last quarter of the run, it can decide the verdict.
- Warm-up or spikes that make up at most half of a change can still tip it.
- A slow stretch in the first half of a run passes for warm-up, even after a fast start.

### Spikes and stalls
- If the timings vary widely, so that the caps are far from the mean, even rare spikes can move the
  mean a lot.
- Spikes can decide a verdict in runs whose warm-up passes the middle. The late mean includes the
  capped spikes, and the ordinary mean what's left of the warm-up, so both can bear out a change
  that isn't there.
- The caps may hide stalls in about 1 timing in 100 in one build, and not in the other. Rare spikes
  count toward that share, so they can widen the caps to take in a rare slow path.
- A burst of spikes that fills more than 1% of a run's second half isn't capped. So it counts as
  ordinary, even if it's under 1% of the whole run.
- Stalls are missed if they vary too much between runs to be told from noise. With three runs, a
  fifth either way is too much.
- Rare stalls are missed if they come only in the first half of a run.
- "Faster" stands even if stalls use up the whole gain. A build that goes from 1000 to 900, but adds
  a stall of 2000 to 2 of its 40 timings, takes as long as before, and is "faster".
- The "stalls" line can appear when nothing is capped, as when one build is slower for just the
  third quarter of each run. `--runs` then shows no capped timings to look into.

### Plans
- The counts suppose that the means and spreads stay put. New runs move them, so the count for a
  verdict often falls short.
- A verdict can still be withheld once the runs are taken.
- Two bad runs in one build can hide each other, so that neither is odd.

## How it decides
1. **Caps.** It sets aside the fastest and slowest 1% of a run's second half, rounded up, leaving
   at least one timing. The caps are the range of the rest, widened on each side by its own width
   plus 1. A timing outside them counts as the nearer cap, and shows in the `capped` count.
2. **Warm-up.** It sums the capped timings in blocks of a hundredth of the run, from 1 to 256
   timings each. Warm-up ends at the earliest block that minimizes the variance of the remaining
   sums divided by their count (the MSER rule), and is at most half of the run. A short last block
   has no say in that, but is counted in the mean.
3. **Evidence.** Each run gives one mean, and all weigh the same. A build's margin is Student's t
   times the standard error of those means, and the two builds' margins are added in quadrature.
   Runs are never taken to agree more closely than their own variances allow.
4. **Verdict.** A build is *slower* or *faster* if the change is beyond both its margin and the
   tolerance, and *equivalent* if the change and its whole margin are within the tolerance.
   Anything else *needs more runs*, as does a build with fewer than two. To allow for rounding, a
   change is *beyond* the tolerance only if it exceeds it by more than a billionth of the tolerance.
   That goes for every kind of mean, and for a plan.
5. **Withholding.** Any other verdict becomes *needs more runs*, with a line that says why, if:
   - **Not settled.** The builds' *late means* don't bear it out. A run's late mean is of its capped
     timings after the first three quarters of its full blocks, rounded down.
   - **Stalls.** Steps 3 and 4, with each run's *uncapped mean* in place of its mean, give slower or
     faster, and that isn't the verdict. The uncapped mean is of the timings as written, after the
     first half of the full blocks, rounded down.
   - **Spikes.** The builds' *ordinary means* don't bear it out. A run's ordinary mean is of just
     the timings that `--runs` counts as ordinary.

   All three go on to the run's last timing, and a build's is the mean of its runs'.

   Two means *bear out* a verdict if they say the same, with no margin. They say slower or faster if
   their change is beyond the tolerance, as a share of the lower one, and else equivalent. For
   slower or faster, they also have to differ by at least half as much as the builds' means do, in
   units. Exactly half will do.

## Speed
A nightly comparison of 400 cached runs of a million timings (2 GB) takes about 0.13 s and 6 MB on
four cores of a 2.1 GHz Xeon, or 0.5 s on one. Half of that is the system copying the files. With
AVX2 in place of AVX-512, it takes 0.2 s. To write that load and time it:

    stet build bench/nightly.stet -o tmp/nightly && tmp/nightly tmp/load
    time tmp/slowdown tmp/load/old tmp/load/new

A plan for 1,000 noisy benchmarks adds about 0.2 s.

Each core takes one run at a time, and reads it in one of two ways, which give the same answer.
- **Streamed.** A sample of the file says where the percentiles are likely to be. Vector code then
  reads 8 or 16 lines at a time (src/lines.stet), sums the timings that are sure to be ordinary, and
  holds the other few percent until the caps are known (src/sieve.stet). A timing beyond 32 bits is
  also kept in full, for the uncapped mean (src/narrowing.stet). The sample only affects the speed:
  if it misled, the run is streamed again with more held, and failing that is read whole.
- **Whole,** at a little over 8 bytes a timing and a quarter of the speed. That's for a file under
  256 KB, a run of under 25,600 timings, and one whose timings are often 100 million or more, or
  whose caps are 2^27 apart.

## What's proved, and what's tested
In short, it's proved that every timing is counted once, that one run of a build never yields a
verdict, and that swapping the builds only swaps faster with slower. The statistics behind a margin,
the options and the printed text are only tested. `stet prove` checks the proofs, and
`stet test --scripts` runs the tests.

The proofs below are about following the rules on this page, and not about whether those rules reach
the true answer. They suppose that no file changes while the command runs. Means and margins are
floating-point numbers, good to about 15 digits, and the proofs are about those numbers as rounded.

**Proved of each run,** whether it's streamed or read whole. These proofs are against two short
models that share no code with the program: src/line_model.stet says what a file holds, and
src/model.stet gives steps 1 and 2. The longer proofs are in src/proofs/.
- Every line's timing is read once and in order. A file with a bad line gets no summary, and a
  file's contents are only refused for a bad line or for having no timings. That a good file doesn't
  get a read error is only tested.
- The warm-up, capped and ordinary counts add up to the file's number of timings. The capped ones
  are exactly those after warm-up that are outside the caps, and warm-up is at most half of the run.
- The caps come from the percentiles that sorting would give. At most 1% of the second half, rounded
  up, is beyond either cap.
- The end of warm-up, the mean, the variance, and the late, uncapped and ordinary means are the
  model's. The means come from exact sums, however large a timing is. Warm-up and the variance do
  too, unless the caps are 2^27 or more apart, when they drop each timing's lowest bits.
- Streaming a run and reading it whole agree to the last bit.

**Proved of the folders,** however many a build has. Listing a folder, skipping the names that start
with a dot, and forming a run's path are only tested.
- Once a benchmark or a run has been listed, it's never left out.
- Each run's summary is under its own build, folder, benchmark and name.
- No file counts as two runs of a build's benchmark, even through a link or another folder. That's
  checked on every call, and the check is proved to miss none.

**Proved of a verdict.** Here and in a plan, the proofs take each build's means, spread and margin
from the program. Working those out from the runs, which is step 3, is only tested.
- If either build has fewer than two runs, it's "needs more runs".
- Otherwise, unless it's withheld, it's "slower" or "faster" just when the change is beyond both its
  margin and the tolerance, and "equivalent" just when the change and its whole margin are within
  the tolerance.
- It's withheld for each reason just when step 5 says. So no verdict stands that the late means or
  the ordinary means fail to bear out, where "half" allows for rounding in their 15th digit. That
  doesn't catch every long warm-up, stall or spike, as [Limits](#limits) says.
- Withholding only ever turns a verdict into "needs more runs", and a verdict has a reason just when
  it was withheld.
- "Slower" always has the higher mean, and "faster" the lower. Builds whose means differ by more
  than the tolerance are never "equivalent", whatever their noise.
- Swapping the two builds' runs swaps faster with slower, and changes no other verdict. It withholds
  the same verdicts, for the same reasons.
- The verdicts give exit code 1 if any benchmark is slower, or else 3 if any needs more runs, or
  else 0.

**Proved of a plan:**
- A benchmark has a plan just when it needs more runs.
- The plan says "withheld" just when the verdict was. It says "at least" just when a build has fewer
  than two runs, and then its counts bring both to two.
- Each estimate is the least that will do: its goal meets its rule, and no lower one does. It's "too
  many" just when no goal from 2 to 2000 will. The count for a verdict is never `0+0`.
- Swapping the two builds' runs swaps the two sides of each count.
- A run is only called odd if it meets the rule for that. That none is missed is only tested.

**Checked at run time:** it isn't proved that the command always reaches an answer. An overflow, an
index out of range, an impossible figure in the search for warm-up or a run with no ordinary timing
would stop it. A percentile from the library's quick search is checked, and if it's wrong, the
timings are sorted instead.

**Only tested:**
- That ordinary runs are streamed, and ordinary lines are read with vectors. Code that always fell
  back would satisfy the proofs.
- That the models say what this page does. The program is also compared with a plain version in
  src/plain.tests, and once built, with test/plain_version.py on runs of up to a million timings.
- How seldom simulated noise gets a wrong verdict. The confidence assumes that runs are independent,
  and that their means are roughly normal.
- That evenly spaced spikes, in up to 1 timing of 127, give no wrong verdict on builds that are the
  same or 5% apart, whether the timings are steady, skewed or have a slow path.
- That a clear warm-up in the first half doesn't decide a verdict, and that frequent stalls do.
- That a longer warm-up, short of the last quarter, is never most of a change that stands, and gives
  no wrong verdict on runs that closely agree.
- That rounding neither takes exactly the tolerance beyond it, nor leaves exactly half of a change
  short of half. The first can fail if the tolerance is below about 0.0001%.
- That evenly spaced stalls which double a run's time never pass. That's tested only on runs that
  closely agree, and can fail on runs that differ.
- That a plan is printed as it was worked out, that it changes no other line and no exit code, and
  that swapped builds have the same runs named odd. test/plan.py compares the built program with a
  plain version on 1,000 benchmarks.
- That moving a run to another of its build's folders changes no verdict, no count in a plan and no
  exit code. That rests on the library's exact sum, which isn't proved to ignore order.
- A file that shrinks or grows while it's read, and the line number and wording of an error.
- The options, the printed tables, run names and reasons, their order, and the exit codes of the
  whole command.

## Where the code is
Each row is a step on the way from the folders to the output. The files are in src/, where x.tests
has the tests of x.stet, and main.tests and command/ have those of the whole command. NOTES.md has
the rules that a change must keep.

| Step | Modules |
|-|-|
| Find the runs, and group them by benchmark | builds, listing, repeats, benchmarks |
| Summarize a run that's read whole | run_files, timings, runs, caps, tally |
| Summarize a run that's streamed | stream, batches, lines, narrowing, sieve, ranks |
| Reach a verdict, or withhold it | judge, student, means, rulings, comparisons |
| Plan more runs | plans, odd_runs |
| Print the tables, and exit | report, main |
