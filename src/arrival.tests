fn at(ms: Int) -> Moment { Moment.from_seconds(1_800_000_000) + 1ms * ms }

// That many requests sign in together, from one instant to another.
fn Backlog.serve(edit self, count: Int, from: Moment, until: Moment) {
  for _ in 0..count { @begin(from).cancel_cleanup() }
  for _ in 0..count { @end(until) }
}

test "a request that turns up as a crowd clears is dated when the crowd formed" {
  var backlog = Backlog {}
  backlog.serve(63, at(0), at(4_000))
  expect backlog.arrival(at(4_000)) == at(4_000)

  backlog.serve(64, at(10_000), at(14_000))
  expect backlog.arrival(at(14_000)) == at(10_000)
  expect backlog.arrival(at(14_999)) == at(10_000)
  expect backlog.arrival(at(15_000)) == at(15_000)
}

test "a brief crowd is soon forgotten" {
  var backlog = Backlog {}
  backlog.serve(300, at(0), at(50))
  expect backlog.arrival(at(99)) == at(0)
  expect backlog.arrival(at(100)) == at(100)
}

test "a queue that drains in waves is one crowd, which counts for 30 seconds at most" {
  var backlog = Backlog {}
  for wave in 0..20 {
    (from, until) = (at(2_000 * wave), at(2_000 * wave + 1_900))
    backlog.serve(700, from, until)
    expect backlog.arrival(until) == max(at(0), until - 30s)
  }
}
