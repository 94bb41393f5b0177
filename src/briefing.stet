// Everything that the patrol is told, before it's put into words or drawn.
import time { Date }
import ./forecast { Days, Ensemble, Forecast, Runs }
import ./means
import ./noise { Noise }
import ./plan { Plan }
import ./planner { Approach }
import ./recheck { Recheck }
import ./site
import ./survey { Survey }
import ./trial { Trial }

// Without an approach, the briefing is for the best one.
pub data Request { days: Days, runs: Runs, seed: u64, approach: Approach? = none }

pub data Assessment { approach: Approach, plan: Plan, forecast: Forecast }

pub type Briefing {
  pub readonly survey: Survey,
  pub readonly request: Request,
  pub readonly trials: List<Trial>,
  pub readonly assessments: List<Assessment>,
}
  // Plans use only the pumps, hose lengths, fuel, canal water and digging that the patrol has.
  claim every assessment in @assessments { means.can_carry_out(@survey, assessment.plan.orders) }

pub fn Briefing.new(survey: Survey, request: Request) -> Briefing {
  // Plans are chosen on some grounds and judged on others, so that luck doesn't flatter them.
  noise = Noise { seed: request.seed }
  judging = Ensemble { survey, noise: noise.fork(0), runs: request.runs, days: request.days }
  choosing = Ensemble { ..judging, noise: noise.fork(1), runs: request.runs.ceil_div(2) }

  trials = site.group(survey.hot_spots).map(found => Trial.new(choosing, found))
  assessments = Approach.all.map(approach => {
    plan = planner.best_plan(survey, trials, approach)
    Assessment { approach, plan, forecast: judging.forecast(survey.hot_spots, plan.jobs()) }
  })

  Briefing { survey, request, trials, assessments }
}

// The approach that burns the least peat, or the simplest of those that tie.
pub fn Briefing.best(self) -> Approach {
  Approach.all.min_by(
    approach => (@assessments[Int(approach)].forecast.mean_tonnes(), Int(approach))
  ) else panic("there are approaches")
}

// The plan that the orders, the map and the rechecks are for.
pub fn Briefing.chosen(self) -> read Assessment {
  @assessments[Int(@request.approach else @best())]
}

pub fn Briefing.rechecks(self) -> List<Recheck> {
  recheck.schedule(@survey.hot_spots, @chosen().forecast, @request.days)
}

pub fn Briefing.date_of(self, day: Int) -> Date {
  @survey.date.plus_days(day) else panic("a survey's date leaves room for the longest forecast")
}
