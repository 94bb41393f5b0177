// What happens in one run, stated for proofs. Nothing here calls run.stet, which is judged by it.
import ./all_clear
import ./fire { Fire }
import ./ground { Ground }
import ./job { Job }
import ./survey { HotSpot }

// The fire at the end of a day of one run, after the work that's finished on that day. It's none
// only if the program would have crashed.
pub spec fn fire_on(day: Int, ground: Ground, hot_spots: [HotSpot], jobs: [Job]) -> Fire? {
  finished = jobs.filter(job => job.finish_day == day)
  if day <= 0 { return first_fire(ground, hot_spots, finished) }
  next_fire(try fire_on(day - 1, ground, hot_spots, jobs), finished, ground)
}

// To a proof, an optional result is none if the call doesn't return.
fn first_fire(ground: Ground, hot_spots: [HotSpot], jobs: [Job]) -> Fire? {
  Fire.after_work(hot_spots, jobs, ground)
}

fn next_fire(fire: Fire, jobs: [Job], ground: Ground) -> Fire? { fire.a_day_later(jobs, ground) }

// No order is counted before the day that it's finished: up to any day, the fire is just what it
// would be if the later ones had never been given.
pub proof fn later_work_is_ignored(
  day: Size,
  last_day: Size,
  ground: Ground,
  hot_spots: [HotSpot],
  jobs: [Job],
) {
  require day <= last_day
  claim identical(
    fire_on(day, ground, hot_spots, jobs),
    fire_on(day, ground, hot_spots, jobs.filter(job => job.finish_day <= last_day)),
  )

  same_jobs_finish(day, last_day, jobs)
  if day > 0 {
    later_work_is_ignored(day - 1, last_day, ground, hot_spots, jobs)
  }
}

proof fn same_jobs_finish(day: Size, last_day: Size, jobs: [Job]) {
  require day <= last_day
  claim identical(
    jobs.filter(job => job.finish_day <= last_day).filter(job => job.finish_day == day),
    jobs.filter(job => job.finish_day == day),
  )

  if jobs.size > 0 { same_jobs_finish(day, last_day, jobs[..jobs.size - 1]) }
}

pub spec fn stays_out(
  ground: Ground,
  hot_spots: [HotSpot],
  jobs: [Job],
  spot: HotSpot,
  first_day: Int,
  last_day: Int,
) -> Bool {
  every day in first_day..=last_day {
    fire_on(day, ground, hot_spots, jobs) is some(fire) and all_clear.is_cold(fire.cells, spot)
  }
}

// It's a trench, and by the end of its finishing day some cell under its line has caught fire.
pub spec fn is_overrun(job: Job, ground: Ground, hot_spots: [HotSpot], jobs: [Job]) -> Bool {
  job.method is :trench
    and fire_on(job.finish_day, ground, hot_spots, jobs) is some(fire)
    and any place, cell in fire.cells { cell.is_scarred and job.columns.has(place.column) }
}
