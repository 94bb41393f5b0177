// Lays the lines of hose that could bring water to a job.
import ./coupling { couple, couple_two }
import ./grid { Column, Point, nearest_on_path }
import ./job { Job }
import ./plan { Line }
import ./survey { Survey }

// A job, and the lines that could bring it water, shortest first.
pub type Routed {
  pub readonly job: Job,
  pub readonly lines: List<Line>,
  // Two lines like the shortest, if the crew can run two pumps and has the hose for both.
  pub readonly twin_lines: (Line, Line)? = none,
}

pub fn Routed.finish_on(edit self, day: Size) { @job.finish_day = day }

pub fn route(survey: Survey, job: Job) -> Routed {
  var lines = List<Line>()
  if job.method is :trench { return Routed { job, lines } }

  reach_m = survey.pumps.map(pump => Int(pump.reach_m)).max() else 0
  for canal, source in survey.canals {
    intake = best_intake(source.path, job.columns, reach_m)
    hoses = couple(survey.hoses, max(farthest_m(job.columns, intake), 1), reach_m) else continue
    lines.push(Line { canal, intake, hoses })
  }

  lines.sort_by(line => line.length_m())
  Routed { job, lines, twin_lines: twin_lines(survey, lines) }
}

fn twin_lines(survey: Survey, lines: [Line]) -> (Line, Line)? {
  if not survey.can_pair() { return none }
  shortest = try lines.first()
  (first, second) = try couple_two(survey.hoses, shortest.hoses)
  (Line { ..shortest, hoses: first }, Line { ..shortest, hoses: second })
}

// The place on a canal from which the least hose reaches every column. That's opposite their middle
// unless they're lopsided. Places beyond the pumps' reach aren't searched.
fn best_intake(path: [Point], columns: [Column], reach_m: Int) -> Point {
  middle = grid.middle_of(columns)
  opposite = Point.nearest(nearest_on_path(path, middle))

  // A line that reaches every column also reaches their middle.
  others = grid.points_on_path(path, middle, min(farthest_m(columns, opposite), reach_m))
  ([opposite] + others).min_by(intake => farthest_m(columns, intake)) else panic("there's one")
}

fn farthest_m(columns: [Column], intake: Point) -> Int {
  columns.map(column => column.whole_meters_to(intake)).max() else panic("a job has columns")
}
