# Notes

## Rules that must always hold
1. Every timing is counted once, as warm-up, capped or ordinary, exactly as in the plain version. No
   benchmark or run is silently left out, and input that can't be read stops the command.
2. One run of a build never yields a verdict, however many timings or names it has, or however many
   of the build's folders lead to it.
3. Swapping the builds swaps faster with slower, and the two sides of each count in a plan. It
   changes no other verdict, no reason for withholding one, and no finding that a run is odd.
4. Differences between repeated runs aren't blamed on the build, and noise is never taken as
   evidence that two builds are equivalent. That supposes that the builds' runs are about equally
   long, and that each day or machine has as many of one as of the other. Neither is checked.
5. Warm-up that ends before the last quarter, and rare spikes, can withhold a verdict. They don't
   decide one unless they make up at most half of the change, both happen at once, or the spikes
   escape or move the caps. A slowdown in many iterations isn't capped away.
6. A verdict is withheld if the late means or the ordinary means fail to bear it out, or if the
   uncapped means contradict it, by the rules in README.md. Withholding only ever turns a verdict
   into "needs more runs", and always says why.
7. Each estimate in a plan is the least that will do: its goal meets its rule, and no lower one
   does. The count for a verdict is never `0+0`.
8. Asking for a plan changes no verdict, no other line and no exit code. An odd run still counts in
   everything.
9. Moving a run to another of its build's folders changes no verdict, no count in a plan and no exit
   code.

## Other rules
- Blank lines, lines that start with `#`, and white space around a timing are skipped. The last line
  needs no newline. A timing is from 0 to 2^63 - 1. A fraction or a byte-order mark makes a bad
  line.
- A skipped folder isn't entered. Skipped names come in the folders' order, all of the old build's
  first, and ahead of any error. A path is named once, even if its folder is given twice.
- A file in place of a benchmark is an error, and so are a folder or a pipe in place of a run, a run
  with no timings, a link that leads out of the folder that it's in, a build's folder that's
  missing, and two builds with no benchmark in any of their folders.
- The error for two names of one run, such as a `latest` link or a hard link, gives the earlier
  run's path if it's in another folder, and else its file's name. The two builds may share a folder.
- A run is read up to the size that its file had when it was opened. One that shrinks is an error.
- A benchmark that one build lacks has no runs there, so it needs more runs.
- Benchmarks are printed in order of name, and a build's runs by folder number and then by name.
- The tolerance is a share of the faster build's mean, so that it doesn't depend on which is old.
  The printed change is a share of the old mean, or in units if that's 0.
- So that exactly half of a change bears it out despite rounding, late or ordinary means may fall
  short of half by 10^-15 of the sum of the slower build's mean and its mean of that kind.
- Each timing is given an extra variance of 1/12 for being a whole number, so builds whose timings
  are all 0 need more runs.
- If a run's caps are 2^27 units apart or more, its variance and its block sums use only the top 27
  bits of each timing's distance from the low cap.
- No margin is 0, so precision takes `too many` runs if the tolerance or either mean is 0.
