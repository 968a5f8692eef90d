// Keeps the bench's simulated time moving with real time.
import shared_state
import tasks
import ./bench { Bench, Shared, Step }

// Simulated seconds for each real second. At 0, only the STEP command moves time.
pub type Speed = Int where 0 <= it <= 1_000

const check_interval = 50ms

// Runs until it's canceled. It counts from its start, so waking late loses no time.
pub fn keep_time(speed: Speed) {
  if speed == 0 { return }
  start = Clock.monotonic()
  var seconds_run = 0
  while tasks.sleep(check_interval) is :woke {
    seconds_due = ((Clock.monotonic() - start) * speed).seconds()
    seconds = Step.of(min(seconds_due - seconds_run, bench.max_step)) else continue
    advance(seconds)
    seconds_run += seconds
  }
}

fn advance(seconds: Step) {
  // **Only time.** There's one change, and `Bench.run` is all that happens in it.
  claim shared_state.change.calls.size == 1

  shared_state.change(Shared, (state, _) => {
    claim Bench.run.calls.size == 1
    claim before Bench.run(given, passed) { identical(given, old state) and passed == seconds }
    claim every Bench.run(left, _) returned _ { identical(left, state) }

    state.run(seconds)
  })
}
