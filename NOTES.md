# Notes

## Open questions
SPEC.md is a short brief. These are the choices that its owner is most likely to want a say in.

- **What does the input look like?** A build is a folder, with a folder for each benchmark and a
  file for each run. Timings are whole numbers, so that sums are exact and vector code can agree
  with the plain version to the last digit. Fractions are refused.
- **What is extreme?** About 1% of a run's second half at either end, at most. Tighter caps would
  steady a noisy run, but would hide a build that is slow in one iteration out of twenty.
- **How small a change is "equivalent", and how sure is a verdict?** 2% and 99%, and both are
  options. The confidence is for each benchmark, and isn't raised when there are many.
- **Can one run be judged against several?** No. SPEC.md only rules out one run for each build, but
  a single run says nothing about how its own build varies, so each build needs two.

## Rules that must always hold
1. Every timing is counted once, as warm-up, capped or ordinary, exactly as in the plain version.
2. One run of a build never yields a verdict, however many timings or names it has.
3. Swapping the builds swaps faster with slower, and changes no other verdict.
4. Differences between repeated runs aren't blamed on the build, and noise is never taken as
   evidence that two builds are equivalent.
5. Warm-up and rare spikes don't decide a verdict, but a slowdown in many iterations isn't capped
   away.
6. No benchmark, run or timing is silently left out. Input that can't be read stops the command.

## Other rules
- Blank lines, lines that start with `#`, and white space around a timing are skipped. The last line
  needs no newline. A timing is from 0 to 2^63 - 1.
- Names that start with a dot are ignored. Any other stray file or folder is an error, and so are a
  run with no timings, a link that leads out of a build's folder, and two builds with no benchmarks.
- Two names for one file in a benchmark's folder, such as a `latest` link or a hard link, are an
  error. Separate files with the same contents are separate runs.
- A run is read up to the size that its file had when it was opened. One that shrinks is an error.
- A benchmark that one build lacks has no runs there, so it needs more runs.
- Benchmarks and runs are printed in order of name.
- The tolerance is a share of the faster build's mean, so that it doesn't depend on which is old.
  The printed change is a share of the old mean, or in units if that's 0.
- Each timing is given an extra variance of 1/12 for being a whole number, so builds whose timings
  are all 0 need more runs.
- If a run's caps are 2^27 units apart or more, its variance and its block sums use only the top 27
  bits of each timing's distance from the low cap. Its counts and its mean use every bit.
