// Times a sculpting program's work on ten million triangles, and fails on a wrong answer.
//
//     bench                     does the basic jobs once
//     bench within | flushing   does that group's jobs once
//     bench JOB REPEATS         does one job, and reports its median
//     bench check SHARE COUNT   does one of COUNT shares of all the jobs, and fails if one of them
//                               is too slow or wastes too much
import ./jobs { Group, Job }
import ./runs { Failure, Run, Trial }

data Measurement { tolerance: F32, median: Run, waste_per_corner: F64 }

// Prints a line for each of the job's tolerances.
fn measure(job: Job, repeats: Int) -> ignorable List<Measurement> {
  trial = Trial(job)
  job.tolerances().map(tolerance => {
    median =
      List.filled_by(repeats, _ => trial.run(tolerance)).sorted_by(run => run.time)[repeats / 2]
    waste_per_corner = F64(median.wasted) / F64(3 * trial.triangles.size)
    dropping = if median.time_to_drop is some(time) { ", {time.ms()} ms to drop" } else { "" }
    Console.print(
      "{job.name}: {trial.triangles.size} triangles, tolerance {tolerance}, {median.time.ms()} ms, {waste_per_corner.to_fixed(3)} wasted comparisons per corner{dropping}"
    )
    Measurement { tolerance, median, waste_per_corner }
  })
}

fn check_limits(job: Job, measurements: [Measurement]) {
  for Measurement { tolerance, median, waste_per_corner } in measurements {
    if median.time >= job.time_limit(tolerance) {
      fail Failure { reason: "{job.name} is too slow" }
    }

    if median.time_to_drop is some(time) and time >= jobs.time_limit_to_drop {
      fail Failure { reason: "{job.name} is too slow to drop" }
    }

    if waste_per_corner >= job.most_wasted {
      fail Failure { reason: "{job.name} wastes too many comparisons" }
    }
  }

  if measurements is [exact, tolerant] and exact.median.time >= tolerant.median.time * 2 + 1s {
    fail Failure { reason: "{job.name} is far slower without its tolerance" }
  }
}

fn measure_group(group: Group) {
  for job in Job.all.filter(one => one.group() == group) { measure(job, 1) }
}

// The jobs are dealt out in turn, so the shares from 1 to `count` have each job once.
fn share_of_jobs(share: Int, count: Int) -> List<Job> {
  Job.all.filter(job => Int(job) % count == share - 1)
}

fn main() -> u8 {
  match Env.args().map(arg => arg.utf8_lossy()) {
    [] => measure_group(:basic)
    [name] if Group.from_name(name) is some(group) => measure_group(group)
    [name, repeats] if Job.from_name(name) is some(job) and repeats.to_int() is some(n) and n > 0 =>
      measure(job, n)
    ["check", share, count]
        if share.to_int() is some(k) and count.to_int() is some(n) and 1 <= k <= n => {
      for job in share_of_jobs(k, n) { check_limits(job, measure(job, 1)) }
    }
    else => {
      Log.line("usage: bench [within | flushing | JOB REPEATS | check SHARE COUNT]")
      return 2
    }
  }

  0
}
