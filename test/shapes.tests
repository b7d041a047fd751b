// javascript.sh also runs this as JavaScript, which can't enforce the limits of large.stet. The
// time limit is far too short for quadratic work.

test "a long file of any shape renders, by itself or in a list" {
  set_time_limit(30s)
  expect each(Shape.all).sample(40_000).renders_rightly()
}
