test "only large timings that were dropped are forgotten" {
  var batch = Batch()
  batch.extend([5_000_000_000, 4_294_967_294, 4_294_967_295, 4_294_967_296])
  batch.drop_first(2)
  expect batch.large == [5_000_000_000, 4_294_967_295, 4_294_967_296]
  batch.forget_dropped()
  expect batch.large == [4_294_967_295, 4_294_967_296]
}
