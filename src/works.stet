// The changes that an order makes to the map.
import json { Json }
import ./names { Name }
import ./road_map { Road, RoadEnd, RoadMap }

// Each road and place is added, or replaces the one that has exactly its name.
pub data Works {
  roads: Map<Name, Road> = Map(),
  places: Map<Name, Name> = Map(),
  close: Set<Name> = Set(),
}

pub Works is Json

pub const no_works = Works {}

pub fn Works.is_empty(self) -> Bool {
  @roads.is_empty() and @places.is_empty() and @close.is_empty()
}

pub fn Works.names_road(self, name: Name) -> Bool { @roads.has(name) or @close.has(name) }

pub fn Works.road_at(self, end: RoadEnd) -> Name? {
  for name, road in @roads {
    if road.from == end or road.to == end { return name }
  }

  none
}

// Returns `map` with the works done. Their own roads come last, so a clash is blamed on them.
pub fn Works.done_on(self, take map: RoadMap) -> RoadMap {
  map.roads.retain((name, _) => not @names_road(name))
  for name, road in @roads { map.roads[name] = road }
  for place, junction in @places { map.places[place] = junction }
  map
}

// Returns the roads and places of `map` that the works name.
pub fn Works.site_on(self, map: RoadMap) -> RoadMap {
  RoadMap {
    roads: map.roads.filter((name, _) => @names_road(name)),
    places: map.places.filter((place, _) => @places.has(place)),
  }
}
