// Sites and trials that the tests of the searches share.
import ../fixtures { buried_spot, ensemble_of, equipped_patrol, point }
import ../forecast { Ensemble }
import ../job { Job }
import ../routing
import ../site { Site }
import ../survey { Crew, HotSpot, Survey }
import ../trial { Tactic, Trial }

pub type Radius = Int where 0 <= it <= 3

// A site whose tactics are made up, from pairs of liters and tonnes saved.
pub fn offering(survey: Survey, name: Str, soakings: [(Size, F64)]) -> Trial {
  tactics = soakings.map(((liters, saved_tonnes)) => {
    job = Job { zone: name, method: :soak(liters), columns: [point(0, 0).column()], layers: 1 }
    Tactic { jobs: [routing.route(survey, job)], saved_tonnes }
  })

  Trial { site: Site { hot_spots: [] }, untreated_tonnes: 99.0, is_in_reach: true, tactics }
}

// Sites along the canal, 40 m apart.
pub fn sites_for(crew: Crew, radii: [Radius], water_liters: Int = 100_000) -> Survey {
  hot_spots = List.filled_by(radii.size, i => HotSpot {
    ..buried_spot("S{i}", 0),
    at: point(0, 40 * i),
    radius_m: radii[i],
  })

  Survey { ..equipped_patrol(water_liters, 0), hot_spots, crew }
}

pub fn one_run(survey: Survey) -> Ensemble { Ensemble { ..ensemble_of(survey, 4), runs: 1 } }

pub fn trials_of(ensemble: Ensemble) -> List<Trial> {
  site.group(ensemble.survey.hot_spots).map(found => Trial.new(ensemble, found))
}
