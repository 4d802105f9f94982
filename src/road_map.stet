// The road map as it's supplied. network.stet turns it into something to drive on.
import json { Json }
import ./names { Name }

pub type Miles = Decimal(2)

// The length of a road, or the distance on a sign.
pub type Distance = Miles where 0.01 <= it <= 9_999

// These go clockwise, which `turned` relies on.
pub type Direction = n | ne | e | se | s | sw | w | nw

// `turn` is in eighths of a circle, clockwise. No arrow tells a driver to turn around.
pub table Arrow | turn: Int {
  sharp_left    | -3
  left          | -2
  bear_left     | -1
  ahead         | 0
  bear_right    | 1
  right         | 2
  sharp_right   | 3
}

pub fn Direction.turned(self, arrow: Arrow) -> Direction { @rotated(arrow.turn) }
pub fn Direction.opposite(self) -> Direction { @rotated(4) }

fn Direction.rotated(self, eighths: Int) -> Direction {
  Direction.all[(Int(self) + eighths).floor_mod(8)]
}

// `leaves` is the direction in which the road leaves the junction. Roads curve, so one end's says
// nothing about the other's.
pub data RoadEnd { junction: Name, leaves: Direction }
pub RoadEnd is Json

// A two-way stretch from one junction to the next.
pub data Road { township: Name, miles: Distance, from: RoadEnd, to: RoadEnd }
pub Road is Json

// Returns the direction in which the road leaves this junction, or none if it doesn't end there.
pub fn Road.side_at(self, junction: Name) -> Direction? {
  if junction == @to.junction { return @to.leaves }
  if junction == @from.junction { @from.leaves } else { none }
}

pub data RoadMap {
  roads: Map<Name, Road>,
  places: Map<Name, Name>,  // the junction that each place is at
}

pub RoadMap is Json

// Where a sign stands: on `road`, facing the drivers who are about to reach `junction`.
pub data Position { road: Name, junction: Name }
pub Position is Json
