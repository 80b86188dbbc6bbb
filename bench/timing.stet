// What the benchmarks and the timed scripts in test/ have in common.
import tasks

// Returns the program's only argument, if that's a whole number of at least `least`.
pub fn count_argument(least: Size) -> Size? {
  [argument] = Env.args() else return none
  count = try Size.of(try argument.to_int())
  if count >= least { count } else { none }
}

// Times calls, and stops any that uses more than `limit` of the processor's time.
pub type Stopwatch { limit: Duration, times: List<Duration> = [], pub readonly stopped: Int = 0 }

pub fn Stopwatch.new(limit: Duration) -> Stopwatch { Stopwatch { limit } }

// Returns none if the call was stopped, by the limit or by a panic.
pub fn Stopwatch.time<R: Copy + Owned, E: Copy>(edit self, call: concurrent fn() -> R fails E) -> R?
    fails E {
  (limits, start) = (tasks.Limits { cpu: :total(@limit) }, Clock.monotonic())
  answer = some(tasks.isolated(limits: limits, () => call())) catch tasks.StopReport(report) {
    Log.line("call {@times.size} got no answer: {report}")
    @stopped += 1
    none
  }

  @times.push(Clock.monotonic() - start)
  answer
}

pub fn Stopwatch.report(self, title: Str) {
  (times, count) = (@times.sorted(), @times.size)
  (median, ninth, slowest) = (times[count / 2], times[count * 9 / 10], times[count - 1])
  figures = "median {median}  9 in 10 {ninth}  slowest {slowest}  stopped {@stopped}"
  Console.print("{title.pad_end(41)} {figures}")
}
