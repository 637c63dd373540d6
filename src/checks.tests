// Compares a summary with the plain version's, however the run was read.
import ./plain
import ./runs { Run }
import ./timings { Timing }

pub fn expect_plain_summary(run: Run, timings: [Timing]) {
  expected = plain.summarize(timings.map(timing => Int(timing)))
  expect run.warm_up + run.capped + run.ordinary == timings.size
  expect (run.warm_up, run.capped, run.ordinary)
    == (expected.warm_up, expected.capped, expected.ordinary)
  expect (run.caps.low, run.caps.high, run.mean) == (expected.low, expected.high, expected.mean)
  expect (run.late_mean, run.uncapped_mean) == (expected.late_mean, expected.uncapped_mean)
  expect run.ordinary_mean == expected.ordinary_mean

  // The plain variance rounds at each timing. Ours rounds timings to steps if the caps are wide.
  tolerance = if expected.high - expected.low < 1 << 27 { 1e-10 } else { 1e-5 }
  expect (run.variance - expected.variance).abs() <= tolerance * expected.variance
}
