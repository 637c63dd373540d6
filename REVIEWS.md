# Reviews

## 2027-01-07, at 498a958

### Bugs
**1. Warm-up that ends before the last quarter can decide a verdict, if the runs differ.** Here the
old build takes three times as long for its first 60%. Once warm, it takes 1000, except for one run
on a busy machine. The new build takes 1030.

    mkdir -p old/b new/b
    r=0; for t in 1000 1000 1000 1000 1300; do r=$((r+1))
      { yes $((3*t)) | head -n 600; yes $t | head -n 400; } > old/b/$r
      yes 1030 | head -n 1000 > new/b/$r
    done
    slowdown old new

- **Right:** "needs more runs", and exit 3. That's what the same runs get with a warm-up of 40%, or
  none (-2.83% ±26.06%). Rule 5 of NOTES.md says that such warm-up can withhold a verdict but
  doesn't decide one, and rule 4 that differences between runs aren't blamed on the build.
- **Got:** `faster -55.83% ±26.06%`, with no line, and exit 0. Swapped, it's "slower" by 126%.
- **How often:** I gave both builds the same warm speed and five runs, and the old one that warm-up.
  Of 500 such benchmarks, 66 were "faster" when runs varied by 3%, and 124 when they varied by 5%.
  With a warm-up of 40%, none was.
- The answer does follow step 5 of README.md, which the owner set. So that step and rule 5 disagree,
  and the owner may want a say in which gives way.

**2. A change of exactly the tolerance can be "slower".** This is minor, and takes timings that
don't vary, such as counts of instructions. Give each build three runs of 1,000 timings, all 3000 in
the old and all 3069 in the new, and use `-t 2.3`.

- **Right:** "needs more runs", and exit 3, since step 4 needs a change *beyond* the tolerance.
  That's what 1000 to 1020 gets with `-t 2`.
- **Got:** `slower +2.30% ±0.00%`, and exit 1.

### For the owner to decide
Each of these follows the written rules, and could still hurt a user. None prints a warning.

Not named in README.md before this review:
1. **Stalls in the first half of a run are missed.** Three runs of 10,000 timings of about 1000,
   where each new run stalls for 10,000,000 at timings 2,000, 3,000 and 4,000. They aren't counted
   as warm-up, and every new run takes four times as long. It's "equivalent", and exit 0.
2. **Following a plan on another day can blame an unchanged build.** With 20 old runs at 1000, and
   new ones at 1000, 1020 and 985, the plan is `0+7`. Take those on a day when the machine is 10%
   slower, add them by `--more-new`, and it's "slower" by 7%. Two folders that are each
   "equivalent", with 20+3 runs at 1000 and 3+20 at 1100, are also "slower" together.
3. **Stalls in about 1 timing in 100 give false alarms.** Both builds took 1000, and stalled for
   10,000 at random in 1.01% of 10,000 timings. With three runs each, 42 of 1,000 benchmarks were
   "faster" or "slower", at 99% confidence. Going from 0.99% of stalls of 10,000 to 1.01% of 9,800
   takes the same time in all, and is "slower" by 10%. The caps themselves are settled.

Already named as limits:

4. **Stalls that vary between runs needn't vary much.** With three runs that take 5, 6 and 7 times
   as long as the old ones, through a stall in 1 timing of 200, it's "equivalent ±0.00%", and exit
   0. Random stalls that tripled the time passed in 209 of 300 benchmarks with three runs, and in 18
   with five.
5. **Stalls that use up the gain** leave "faster", as in README.md's example. If they also vary,
   there's no bound: 1000 to 900, with one stall of 100,000, 200,000 or 300,000 in each run of 40,
   takes 3 to 8 times as long, and is "faster".
6. **Warm-up that reaches the last quarter:** 3000 for 90% and then 1000, against 1200, is "faster".
7. **A copy is another run,** so one run a build and a backup of each folder give a verdict.
8. **A run that's cut off counts in full.** `1000` and then `10`, from a crash, has a mean of 10.
9. **Two bad runs hide each other.** Two at 1600 among six at 1000 get no line, and a plan of
   `19+19`.
10. **The confidence is for each benchmark.** Of 1,000 unchanged ones, with ten runs that varied by
    5%, two were "slower", which makes the exit code 1.

### What else I tried, and found no fault in
All of it was on the built program, on a processor with AVX-512. No other kind was tried.
- About 8,900 generated runs against a separate exact model: 1 to 200,000 timings from 0 to
  2^63 - 1, with ties, shifts, stalls, comments, CRLF, padding, very long lines, and sizes at the
  edges of blocks and pieces. About 30% were tried again with a bad line, to check its number.
- 2,000 benchmarks scattered over three folders a build, against separately worked verdicts, plans
  and odd runs, at four settings of the options. Then the same with the builds swapped.
- Odd names, including invalid UTF-8, links of each kind, pipes, nested and repeated folders, a file
  that's replaced or cut short while it's read, a full or closed output, and the options' limits.
- 100,000 runs a build, 20,000 benchmarks, 10,000 folders a build, 50,000 skipped names, and files
  of up to 1 GB. The slowest, 500 million blank lines, took 7 s.

## 2027-01-07, second review, at 2924937
This looked where the one above didn't. The code hasn't changed since, so its findings still stand.

### Bug
**Rare spikes can decide a verdict, so that a slower build is "faster".** Here both builds take a
slow path in 1 timing of 50, and the new one is 5% slower in every timing. A busy machine adds a
spike to 1 timing in 200 of the old runs.

    mkdir -p old/b new/b
    for r in 1 2 3 4 5; do
      seq 20000 | awk '{ print $1 % 200 == 1 ? 1000000 : $1 % 50 ? 1000 : 20000 }' > old/b/$r
      seq 20000 | awk '{ print $1 % 50 ? 1050 : 21000 }' > new/b/$r
    done
    slowdown old new

- **Right:** "slower", as without the spikes (+5.00% ±4.07%), or else withheld, as with the spikes
  and no slow path. Rule 5 of NOTES.md says that rare spikes can withhold a verdict but don't decide
  one, and step 1 of README.md that a stall rarer than 1 in 100 "barely moves the mean".
- **Got:** `faster -7.71% ±4.34%`, with no line, and exit 0. The old mean goes from 1380 to 1570,
  though `--runs` shows every spike as capped.
- **Skewed noise is enough.** Both builds had ten runs of 5,000 log-normal timings near 1000, with a
  sigma of 0.5. All of 100 such benchmarks were "equivalent". With random spikes of 1,000,000 in 1
  new timing of 200, 76 were "slower". With a sigma of 1 it was 98, and with 0.05, none.
- **So are steady timings, if the spikes come together.** Take five runs of 10,000 timings a build,
  1000 in the old and 1200 in the new, and make the old timings 8,001 to 8,060 take 100,000. That's
  0.6% of them, and gives `faster -24.72% ±9.88%`, with none capped. The same 60 spikes, evenly
  spaced, get the verdict withheld.
- The answers do follow the caps, which the owner settled. So the caps and rule 5 disagree, and the
  owner may want a say in which gives way.

### For the owner to decide
Each of these follows the written rules, and could still hurt a user. The first four print no line.

1. **Runs of different lengths make an unchanged build "slower".** Both builds take 1000, and 10,000
   in every 20th timing. With five old runs of 40 timings and five new ones of 2,000, it's "slower"
   by 45%, and exit 1, though their uncapped means are equal. With random stalls at that rate and 20
   runs a build, 141 of 200 unchanged benchmarks were "slower", and 41 when the old runs had 100
   timings. With 40 in both builds, one was. README.md warns of short runs, but doesn't say that the
   two builds' runs should be equally long.
2. **Runs that fall into two speeds beat the confidence,** which assumes normal means. Where each
   run took 1000 or 1100 at random, 97 of 1,000 unchanged benchmarks were "faster" or "slower" with
   two runs a build, 33 with three, and 2 with five. A new build that takes twice as long in one run
   out of three was "equivalent" in 277 of 1,000, with three runs.
3. **A slow stretch in the first half passes for warm-up,** even when it follows a fast start. Three
   new runs of 10,000 timings take 1000, except 10,000 for timings 2,001 to 4,900. They take 3.6
   times as long as old ones of 1000 throughout, and it's "equivalent ±0.00%".
4. **A unit that's coarser than the tolerance still gets a verdict.** Three runs of 1,000 timings a
   build, all 10, are "equivalent ±0.74%", though in whole milliseconds they may be 10.0 and 10.9.
   All 10 against all 11 is "slower" by 10%, though they may be 10.99 and 11.0.
5. **The "stalls" line can appear when nothing is capped.** Three new runs of 10,000 timings take
   1060 for their third quarter, and else 1000, as the old ones do. README.md then sends the user to
   look for capped timings in `--runs`, which shows none.
6. **A stray file that holds a number is a run.** A `pid` file beside each build's three runs turned
   "slower" by 10% into "needs more runs", with a plan of `too many`, and no odd run.

### What else I tried, and found no fault in
- 2,400 generated runs with drift, decay, cycles, bursts, coarse timers, fixed-width lines and
  timings around 2^32, against the model in test/plain_version.py. The plain, development, release
  and `--no-avx512` builds printed the same bytes, as did one core. ARM, and x86-64 without AVX2,
  are still untried.
- Taking a plan's runs through `--more-old` and `--more-new`, for 1,000 benchmarks at a time. At
  most 3 unchanged ones were then "faster" or "slower", and none that was 5% slower passed.
- Ten million timings in orders that are hard for a quick search or a sample. Each took under 0.3 s,
  though some took twice README.md's 8 bytes a timing, or more. The nightly load took about 0.2 s.
- Ways to spell and misspell the options, folder names that look like patterns or options, lines
  that nearly are timings, output sent into a build's own folder, and too few file descriptors. With
  40 bad files, the same one was named on each of 30 tries.
