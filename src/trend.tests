// What TREND shows.
import ./helpers { bench_after, send, send_all }

test "the trend shows the true temperature beside what the sensor says" {
  var bench = bench_after(["POWER 90", "SENSOR stuck"])
  expect send(edit bench, "TREND 5") == "OK 0"
  send_all(edit bench, ["STEP 11", "SENSOR open", "STEP 1"])
  expect send(edit bench, "TREND 3").lines() == [
    "OK 3",
    "time=10 target=20.00 reading=20.00 power=90.00 block=20.00",
    "time=11 target=20.00 reading=20.00 power=90.00 block=22.00",
    "time=12 target=20.00 reading=none power=0.00 block=23.99",
  ]
}

test "the trend shows the target that each second had" {
  var bench = bench_after(["TARGET 50", "STEP 1", "TARGET 60", "STEP 1", "TARGET 70"])
  expect bench.recent_samples(5).map(sample => sample.target) == [50, 60]
}

test "the trend keeps the last hour" {
  var bench = bench_after(["STEP 3600", "STEP 5"])
  expect bench.recent_samples(3600).map(sample => sample.time) == List.filled_by(3600, i => i + 6)
}
