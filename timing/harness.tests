import system { FakeStdout }
import tasks

with Console = FakeStdout.new()

test "a job fails only if it's over its limit" {
  check("sharpening", 2ms, 2ms)
  expect check("sharpening", 3ms, 2ms) fails TooSlow { .. }
}

test "the best time is that of the quickest try" {
  var waits: List<Duration> = [3s, 1s, 2s]
  took = best_time(3, () => { _ = tasks.sleep(waits.remove(0)) })
  expect took == 1s and waits.is_empty()
}
