// Works out the day on which a crew finishes each order.
import ./plan { Order }
import ./survey { Crew }

// Takes each site's orders, as they're worked. Soakings wait for each other, and so do trenches.
// Returns none if any would be finished after `last_day`.
pub fn with_days(crew: Crew, take sites: List<List<Order>>, last_day: Size) -> List<List<Order>>? {
  var pumped_minutes = 0, dug_liters = 0
  for edit orders in sites {
    for edit order in orders {
      pumped_minutes += order.pump_minutes()
      dug_liters += order.job.spoil_liters()
      day = try match order.job.method {
        :soak(_) => finish_day(crew.start_day, pumped_minutes, crew.pump_minutes_per_day)
        :trench => finish_day(crew.start_day, dug_liters, crew.digging_m3_per_day * 1000)
      }

      if day > last_day { return none }
      order.job.finish_day = day
    }
  }

  sites
}

fn finish_day(start_day: Size, work: Size, per_day: Size) -> Int? {
  // It's the day that holds the last of the work, if any does.
  claim (result is none) == (work > 0 and per_day == 0)
  claim if work > 0 and result is some(day) {
    (day - start_day) * per_day < work <= (day - start_day + 1) * per_day
  }

  if work == 0 { return start_day }
  if per_day == 0 { none } else { start_day + (work - 1) / per_day }
}

expect finish_day(3, work: 0, per_day: 0) == 3
