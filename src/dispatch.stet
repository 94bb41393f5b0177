// Turns the jobs for each site into a plan, by supplying, scheduling and listing them.
import ./listing
import ./means
import ./plan { Order, Plan }
import ./routing { Routed }
import ./schedule
import ./supply { Preference }
import ./survey { Survey }

// Takes the jobs for each site, in the order that a crew would work them. Returns none if the
// equipment or the time runs out.
pub fn equip(survey: Survey, sites: [[Routed]], last_day: Size) -> Plan? {
  claim if result is some(equipped) { means.can_carry_out(survey, equipped.orders, last_day) }

  assigned = try assign(survey, sites, last_day)
  Plan.checked(survey, listing.listed(survey, sites, assigned), last_day)
    else panic("a plan was given equipment or time that the patrol doesn't have")
}

// The order for each job of each site, which nothing has checked yet.
pub fn assign(survey: Survey, sites: [[Routed]], last_day: Size) -> List<List<Order>>? {
  spoil_liters = sites.sum(jobs => jobs.sum(routed => routed.job.spoil_liters()))
  if not plan.can_dig(survey, spoil_liters) { return none }

  crew = survey.crew else return supply.orders_for(survey, sites, :weakest)
  for preference in Preference.all {
    if preference is :paired and not survey.can_pair() { continue }
    supplied = supply.orders_for(survey, sites, preference) else continue
    if schedule.with_days(crew, supplied, last_day) is some(scheduled) { return scheduled }
  }

  none
}
