// Everything that the patrol is told, before it's put into words or drawn.
import time { Date }
import ./approach { Approach }
import ./forecast { Days, Ensemble, Forecast, Runs }
import ./job { Job }
import ./means
import ./noise { Noise }
import ./plan { Plan }
import ./planner { OnePump }
import ./recheck { Recheck }
import ./site
import ./survey { HotSpot, Survey }
import ./trial { Trial }

// Without an approach, the briefing is for the best one.
pub data Request { days: Days, runs: Runs, seed: u64, approach: Approach? = none }

pub data Assessment { approach: Approach, plan: Plan, forecast: Forecast }

pub type Briefing {
  pub readonly survey: Survey,
  pub readonly request: Request,
  pub readonly trials: List<Trial>,
  pub readonly assessments: List<Assessment>,
}
  // Plans use only the pumps, hose lengths, fuel, canal water, digging and days that the patrol
  // has.
  claim every assessment in @assessments {
    means.can_carry_out(@survey, assessment.plan.orders, @request.days)
  }
  // Each plan's forecast calls a fire out only if it's out when that plan is carried out.
  claim every assessment in @assessments {
    assessment.forecast.is_true_to(@request.ensemble(@survey), @survey.hot_spots, assessment.jobs())
  }
  // It also counts just the runs in which fire gets to each of that plan's trenches first.
  claim every assessment in @assessments {
    assessment.forecast.counts_overrun(
      @request.ensemble(@survey),
      @survey.hot_spots,
      assessment.jobs(),
    )
  }

pub spec fn Assessment.jobs(self) -> [Job] { @plan.orders.map(order => order.job) }

// Under this plan, in every run, on this day and each later one, no cell smolders that's connected
// to the hot spot.
pub spec fn Briefing.is_out_from(self, day: Int, spot: HotSpot, assessment: Assessment) -> Bool {
  @request.ensemble(@survey).is_out_from(day, spot, @survey.hot_spots, assessment.jobs())
}

// The guesses at the ground on which plans are judged.
pub fn Request.ensemble(self, survey: Survey) -> Ensemble {
  claim result.runs == @runs and result.days == @days and identical(result.survey, survey)

  Ensemble { survey, noise: Noise { seed: @seed }.fork(0), runs: @runs, days: @days }
}

// It can't read a clock or fresh random numbers, so the survey and the request decide everything.
pub fn Briefing.new(survey: Survey, request: Request) -> Briefing uses nothing {
  claim identical(result.survey, survey) and result.request == request

  // Plans are chosen on some grounds and judged on others, so that luck doesn't flatter them.
  judging = request.ensemble(survey)
  choosing = Ensemble {
    ..judging,
    noise: Noise { seed: request.seed }.fork(1),
    runs: request.runs.ceil_div(2),
  }

  trials = trials_on(choosing)
  one_pump = survey.with_one_pump_at_once().map(other => OnePump {
    survey: other,
    trials: trials_on(Ensemble { ..choosing, survey: other }),
  })

  assessments = Approach.all.map(approach => {
    plan = planner.best_plan(choosing, trials, approach, one_pump)
    Assessment { approach, plan, forecast: judging.forecast(survey.hot_spots, plan.jobs()) }
  })

  Briefing { survey, request, trials, assessments }
}

fn trials_on(ensemble: Ensemble) -> List<Trial> {
  site.group(ensemble.survey.hot_spots).map(found => Trial.new(ensemble, found))
}

// The approach that burns the least peat, or the simplest of those that tie.
pub fn Briefing.best(self) -> Approach {
  // No plan burns less peat on average.
  claim every approach: Approach {
    not (@assessments[Int(approach)].forecast.mean_tonnes()
      < @assessments[Int(result)].forecast.mean_tonnes())
  }

  Approach.all.min_by(
    approach => (@assessments[Int(approach)].forecast.mean_tonnes(), Int(approach))
  ) else panic("there are approaches")
}

// The plan that the orders, the map and the rechecks are for.
pub fn Briefing.chosen(self) -> read Assessment {
  @assessments[Int(@request.approach else @best())]
}

pub fn Briefing.rechecks(self) -> List<Recheck> {
  recheck.schedule(@survey.hot_spots, @chosen().forecast, @request.days)
}

pub fn Briefing.date_of(self, day: Int) -> Date {
  @survey.date.plus_days(day) else panic("a survey's date leaves room for the longest forecast")
}
