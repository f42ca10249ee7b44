test "the shares have each job once" {
  count = each(1..=6)
  dealt = List.filled_by(count, n => share_of_jobs(n + 1, count)).flat_map(share => share)
  expect dealt.sorted_by(job => Int(job)) == Job.all
}

fn measured(tolerance: F32, time: Duration, waste_per_corner: F64 = 0.0) -> Measurement {
  Measurement { tolerance, median: Run { time, wasted: 0 }, waste_per_corner }
}

test "a job fails its check when it reaches a limit" {
  expect check_limits(:ordered, [measured(0.0, 19s, 0.09)]) succeeds
  expect check_limits(:ordered, [measured(0.0, 20s)]) fails Failure { .. }
  expect check_limits(:ordered, [measured(0.0, 1s, 0.1)]) fails Failure { .. }

  slow_drop = Measurement {
    ..measured(1e-5, 1s),
    median: Run { time: 1s, wasted: 0, time_to_drop: 10s },
  }

  expect check_limits(:seams, [slow_drop]) fails Failure { .. }
}

test "a job that flushes often fails its check if it's far slower without its tolerance" {
  expect check_limits(:flushed, [measured(0.0, 4s), measured(1e-5, 2s)]) succeeds
  expect check_limits(:flushed, [measured(0.0, 5s), measured(1e-5, 2s)]) fails Failure { .. }
}
