# Reviews

## 2027-01-07, at 498a958

### Bugs
**1. Warm-up that ends before the last quarter can decide a verdict, if the runs differ.** Here the
old build takes three times as long for its first 60%. Once warm, it takes 1000, except for one run
on a busy machine. The new build takes 1030.

    mkdir -p old/b new/b
    r=0; for t in 1000 1000 1000 1000 1300; do r=$((r+1))
      { yes $((3*t)) | head -n 600; yes $t | head -n 400; } > old/b/$r
      yes 1030 | head -n 1000 > new/b/$r
    done
    slowdown old new

- **Right:** "needs more runs", and exit 3. That's what the same runs get with a warm-up of 40%, or
  none (-2.83% ±26.06%). Rule 5 of NOTES.md says that such warm-up can withhold a verdict but
  doesn't decide one, and rule 4 that differences between runs aren't blamed on the build.
- **Got:** `faster -55.83% ±26.06%`, with no line, and exit 0. Swapped, it's "slower" by 126%.
- **How often:** I gave both builds the same warm speed and five runs, and the old one that warm-up.
  Of 500 such benchmarks, 66 were "faster" when runs varied by 3%, and 124 when they varied by 5%.
  With a warm-up of 40%, none was.
- The answer does follow step 5 of README.md, which the owner set. So that step and rule 5 disagree,
  and the owner may want a say in which gives way.

**2. A change of exactly the tolerance can be "slower".** This is minor, and takes timings that
don't vary, such as counts of instructions. Give each build three runs of 1,000 timings, all 3000 in
the old and all 3069 in the new, and use `-t 2.3`.

- **Right:** "needs more runs", and exit 3, since step 4 needs a change *beyond* the tolerance.
  That's what 1000 to 1020 gets with `-t 2`.
- **Got:** `slower +2.30% ±0.00%`, and exit 1.

### For the owner to decide
Each of these follows the written rules, and could still hurt a user. None prints a warning.

Not named in README.md before this review:
1. **Stalls in the first half of a run are missed.** Three runs of 10,000 timings of about 1000,
   where each new run stalls for 10,000,000 at timings 2,000, 3,000 and 4,000. They aren't counted
   as warm-up, and every new run takes four times as long. It's "equivalent", and exit 0.
2. **Following a plan on another day can blame an unchanged build.** With 20 old runs at 1000, and
   new ones at 1000, 1020 and 985, the plan is `0+7`. Take those on a day when the machine is 10%
   slower, add them by `--more-new`, and it's "slower" by 7%. Two folders that are each
   "equivalent", with 20+3 runs at 1000 and 3+20 at 1100, are also "slower" together.
3. **Stalls in about 1 timing in 100 give false alarms.** Both builds took 1000, and stalled for
   10,000 at random in 1.01% of 10,000 timings. With three runs each, 42 of 1,000 benchmarks were
   "faster" or "slower", at 99% confidence. Going from 0.99% of stalls of 10,000 to 1.01% of 9,800
   takes the same time in all, and is "slower" by 10%. The caps themselves are settled.

Already named as limits:

4. **Stalls that vary between runs needn't vary much.** With three runs that take 5, 6 and 7 times
   as long as the old ones, through a stall in 1 timing of 200, it's "equivalent ±0.00%", and exit
   0. Random stalls that tripled the time passed in 209 of 300 benchmarks with three runs, and in 18
   with five.
5. **Stalls that use up the gain** leave "faster", as in README.md's example. If they also vary,
   there's no bound: 1000 to 900, with one stall of 100,000, 200,000 or 300,000 in each run of 40,
   takes 3 to 8 times as long, and is "faster".
6. **Warm-up that reaches the last quarter:** 3000 for 90% and then 1000, against 1200, is "faster".
7. **A copy is another run,** so one run a build and a backup of each folder give a verdict.
8. **A run that's cut off counts in full.** `1000` and then `10`, from a crash, has a mean of 10.
9. **Two bad runs hide each other.** Two at 1600 among six at 1000 get no line, and a plan of
   `19+19`.
10. **The confidence is for each benchmark.** Of 1,000 unchanged ones, with ten runs that varied by
    5%, two were "slower", which makes the exit code 1.

### What else I tried, and found no fault in
All of it was on the built program, on a processor with AVX-512. No other kind was tried.
- About 8,900 generated runs against a separate exact model: 1 to 200,000 timings from 0 to
  2^63 - 1, with ties, shifts, stalls, comments, CRLF, padding, very long lines, and sizes at the
  edges of blocks and pieces. About 30% were tried again with a bad line, to check its number.
- 2,000 benchmarks scattered over three folders a build, against separately worked verdicts, plans
  and odd runs, at four settings of the options. Then the same with the builds swapped.
- Odd names, including invalid UTF-8, links of each kind, pipes, nested and repeated folders, a file
  that's replaced or cut short while it's read, a full or closed output, and the options' limits.
- 100,000 runs a build, 20,000 benchmarks, 10,000 folders a build, 50,000 skipped names, and files
  of up to 1 GB. The slowest, 500 million blank lines, took 7 s.
