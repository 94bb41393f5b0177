// Decides whether a fire may be called out.
import ./cell { Cell }
import ./grid { Place }
import ./survey { HotSpot }

spec fn is_scarred(cells: Map<Place, Cell>, place: Place) -> Bool {
  cells.get(place) is some(cell) and cell.is_scarred
}

spec fn smolders(cells: Map<Place, Cell>, place: Place) -> Bool {
  cells.get(place) is some(cell) and cell.is_smoldering
}

// An edge or a corner is enough, since hot spots that overlap on the ground may share no more.
spec fn touch(a: Place, b: Place) -> Bool {
  a != b
    and (a.column.x - b.column.x).abs() <= 1
    and (a.column.y - b.column.y).abs() <= 1
    and (a.layer - b.layer).abs() <= 1
}

// A chain of cells from one of `origins`, each of which burns or has burned.
spec fn is_trail(cells: Map<Place, Cell>, origins: [Place], trail: [Place]) -> Bool {
  trail.size > 0
    and origins.has(trail[0])
    and (every i in 0..trail.size { is_scarred(cells, trail[i]) })
    and (every i in 1..trail.size { touch(trail[i - 1], trail[i]) })
}

// No cell smolders that's joined to the hot spot by cells that burn or have burned.
pub spec fn is_cold(cells: Map<Place, Cell>, spot: HotSpot) -> Bool {
  every trail: [Place] {
    if trail.size > 0 and spot.holds(trail[0]) and is_trail(cells, [trail[0]], trail) {
      not smolders(cells, trail[trail.size - 1])
    }
  }
}

pub fn is_spot_out(cells: Map<Place, Cell>, spot: HotSpot) -> Bool {
  claim if result { is_cold(cells, spot) }
  claim result or any place: Place { smolders(cells, place) }

  is_out(cells, spot.places())
}

spec fn has_neighbors(scar: Set<Place>, cells: Map<Place, Cell>, place: Place) -> Bool {
  every other: Place {
    if touch(place, other) and is_scarred(cells, other) { scar.has(other) }
  }
}

// Follows the scar from where a fire began, through every layer, in search of a live cell.
pub fn is_out(cells: Map<Place, Cell>, origins: [Place]) -> Bool {
  // A fire is never called out while any connected cell still smolders.
  claim every trail: [Place] {
    if result and is_trail(cells, origins, trail) { not smolders(cells, trail[trail.size - 1]) }
  }

  // And it is called out when nothing smolders at all.
  claim result or any place: Place { smolders(cells, place) }

  var scar = Set.of(origins), pending = copy origins
  while pending.pop() is some(place) {
    invariant every origin in origins { scar.has(origin) }
    invariant every found in scar {
      pending.has(found) or (not smolders(cells, found) and has_neighbors(scar, cells, found))
    }

    if cells.get(place) is some(cell) and cell.is_smoldering { return false }
    fresh = scarred_neighbors(cells, place).filter(neighbor => not scar.has(neighbor))
    scar.extend(fresh)
    pending.extend(fresh)
  }

  prove every trail: [Place] {
    if is_trail(cells, origins, trail) { scar.has(trail[trail.size - 1]) }
  } by {
    trail_stays_inside(scar, cells, origins, trail, trail.size - 1)
  }

  true
}

fn scarred_neighbors(cells: Map<Place, Cell>, place: Place) -> List<Place> {
  claim every other: Place {
    if touch(place, other) and is_scarred(cells, other) { result.has(other) }
  }

  place.block().filter(neighbor => cells.get(neighbor) is some(cell) and cell.is_scarred)
}

proof fn trail_stays_inside(
  scar: Set<Place>,
  cells: Map<Place, Cell>,
  origins: [Place],
  trail: [Place],
  at: Int,
) {
  require every origin in origins { scar.has(origin) },
    every place in scar { has_neighbors(scar, cells, place) }
  require is_trail(cells, origins, trail), 0 <= at < trail.size
  claim scar.has(trail[at])

  if at > 0 { trail_stays_inside(scar, cells, origins, trail, at - 1) }
}
