// Everything that the patrol is told, before it's put into words or drawn.
import time { Date }
import ./forecast { Days, Ensemble, Forecast, Runs }
import ./noise { Noise }
import ./survey { Survey }

pub data Request { days: Days, runs: Runs, seed: u64 }

pub data Briefing { survey: Survey, request: Request, forecast: Forecast }

pub fn Briefing.new(survey: Survey, request: Request) -> Briefing {
  ensemble = Ensemble {
    survey,
    noise: Noise { seed: request.seed },
    runs: request.runs,
    days: request.days,
  }

  Briefing { survey, request, forecast: ensemble.forecast(survey.hot_spots, []) }
}

pub fn Briefing.date_of(self, day: Int) -> Date {
  @survey.date.plus_days(day) else panic("a survey's date leaves room for the longest forecast")
}
