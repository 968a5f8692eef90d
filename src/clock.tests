import ./bench { Bench }

test "after a stall that's longer than one step, the clock catches up"
    with Shared = bench.share(Bench()) {
  // The clock's first look is made to seem ten seconds old.
  Clock.monotonic.answer_next(Clock.monotonic() - 10s)
  _ = tasks.within(1.01s, () => keep_time(1000))
  expect shared_state.read(Shared, state => state.time) == 11_000
}
