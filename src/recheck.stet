// Picks the spots that the patrol should check again, and when.
import ./forecast { Days, Forecast }
import ./grid { Column, layer_cm }
import ./run { History }
import ./survey { HotSpot }

const first_visit_day = 3
const days_between_visits = 7

pub type Concern =
  | embers(depth_cm: Int)
  | breakout
  // No run has fire here, but only a probe can confirm that.
  | should_be_cold(depth_cm: Int)

// `runs` is the number of runs in which the patrol would find what it's looking for.
pub data Recheck { day: Int, hot_spot: Size, column: Column, concern: Concern, runs: Int }

// On each visit, every hot spot gets a place to probe, and a place to look at if fire may have come
// up since the visit before.
pub fn schedule(hot_spots: [HotSpot], forecast: Forecast, days: Days) -> List<Recheck> {
  var beats = List.filled_by(hot_spots.size, index => Beat { index, spot: hot_spots[index] })
  for column, runs in forecast.histories {
    nearest = hot_spots.find_min_by(spot => column.meters_to(spot.at) - F64(spot.radius_m))
      else panic("every fire has a hot spot")
    beats[nearest].histories[column] = runs
  }

  // A hot spot's middle may be nearer to a wider one, but it's where the patrol is sent if the beat
  // is cold.
  for edit beat in beats {
    middle = beat.spot.at.column()
    if forecast.histories.get(middle) is some(runs) { beat.histories[middle] = runs }
  }

  var rechecks = List<Recheck>(), last_visit = 0
  for day in visit_days(days) {
    for beat in beats {
      rechecks.push(beat.probe(day))
      if beat.lookout(last_visit, day) is some(recheck) { rechecks.push(recheck) }
    }

    last_visit = day
  }

  rechecks
}

fn visit_days(days: Days) -> List<Int> {
  List
    .filled_by(days, i => i + 1)
    .filter(day => day == first_visit_day or day % days_between_visits == 0 or day == days)
}

// A hot spot's middle, and the ground that's nearer to its edge than to any other's.
type Beat { index: Size, spot: HotSpot, histories: Map<Column, List<History>> = Map() }

fn Beat.probe(self, day: Int) -> Recheck {
  (column, runs) = @likeliest(history => history.smolders_on(day)) else {
    middle = @spot.at.column()
    concern = Concern.should_be_cold(max(@spot.to_cm, @burned_depth_cm(middle)))
    return Recheck { day, hot_spot: @index, column: middle, concern, runs: 0 }
  }

  Recheck { day, hot_spot: @index, column, concern: :embers(@burned_depth_cm(column)), runs }
}

// How far down the column burns in its deepest run.
fn Beat.burned_depth_cm(self, column: Column) -> Int {
  histories = @histories.get(column) else return 0
  deepest =
    histories.map(history => history.deepest_layer).max() else panic("it burned in some run")
  (deepest + 1) * layer_cm
}

fn Beat.lookout(self, last_visit: Int, day: Int) -> Recheck? {
  (column, runs) = try @likeliest(
    history => history.surfaced_day is some(surfaced) and last_visit < surfaced <= day
  )
  Recheck { day, hot_spot: @index, column, concern: :breakout, runs }
}

// The column where this happens in the most runs, and how many. A tie goes to the one that's
// furthest out, where the patrol is least likely to look anyway.
fn Beat.likeliest(self, happens: fn(History) -> Bool) -> (Column, Int)? {
  @histories
    .map((column, runs) => (column, Int(runs.count(history => happens(history)))))
    .filter(((_, runs)) => runs > 0)
    .max_by(((column, runs)) => (runs, column.meters_to(@spot.at)))
}
