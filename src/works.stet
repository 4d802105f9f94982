// The changes that an order makes to the map.
import json { Json }
import ./names { Name }
import ./road_map { Road, RoadEnd, RoadMap }

// Each road and place is added, or replaces the one that has exactly its name.
pub data Works {
  roads: Map<Name, Road> = Map(),
  places: Map<Name, Name> = Map(),
  close: Set<Name> = Set(),
}

pub Works is Json

pub const no_works = Works {}

// What the map had of the roads, places and junctions that some works name, when they were last
// saved. They're outdated while it differs.
pub data Baseline {
  roads: Map<Name, Road> = Map(),
  places: Map<Name, Name> = Map(),

  // Whether each was on the map. This is empty for works that were saved before it was kept.
  junctions: Map<Name, Bool> = Map(),
}

pub fn Works.is_empty(self) -> Bool {
  @roads.is_empty() and @places.is_empty() and @close.is_empty()
}

pub fn Works.names_road(self, name: Name) -> Bool { @roads.has(name) or @close.has(name) }

// Returns the junctions in the works' roads and places.
pub fn Works.junctions(self) -> Set<Name> {
  claim every _, road in @roads {
    result.has(road.from.junction) and result.has(road.to.junction)
  }

  claim every _, junction in @places { result.has(junction) }

  var junctions = Set<Name>()
  for _, road in @roads {
    junctions.add(road.from.junction)
    junctions.add(road.to.junction)
  }

  for _, junction in @places { junctions.add(junction) }
  junctions
}

pub fn Works.road_at(self, end: RoadEnd) -> Name? {
  claim if result is some(name) { @roads.get(name)?.side_at(end.junction) == end.leaves }
  claim if result is none {
    every _, road in @roads { road.side_at(end.junction) != end.leaves }
  }

  for name, road in @roads {
    if road.side_at(end.junction) == end.leaves { return name }
  }

  none
}

// Returns `map` with the works done. Their own roads come last, so a clash is blamed on them.
pub fn Works.done_on(self, take map: RoadMap) -> RoadMap {
  claim every name: Name {
    result.roads.get(name)
      == if @names_road(name) { @roads.get(name) } else { (old map).roads.get(name) }
  }

  claim every place: Name {
    result.places.get(place)
      == if @places.has(place) { @places.get(place) } else { (old map).places.get(place) }
  }

  map.roads.retain((name, _) => not @names_road(name))
  for name, road in @roads { map.roads[name] = road }
  for place, junction in @places { map.places[place] = junction }
  map
}

// Returns the roads and places of `map` that the works name.
pub fn Works.named_in(self, map: RoadMap) -> RoadMap {
  claim every name: Name {
    not @names_road(name) or result.roads.get(name) == map.roads.get(name)
  }

  claim every place, _ in @places { result.places.get(place) == map.places.get(place) }

  RoadMap {
    roads: map.roads.filter((name, _) => @names_road(name)),
    places: map.places.filter((place, _) => @places.has(place)),
  }
}
