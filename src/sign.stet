import json { Json }
import ./names { Name }
import ./road_map { Arrow, Distance, Position }

pub data Line { place: Name, arrow: Arrow, miles: Distance }
pub Line is Json

pub type Lines = List<Line> where 1 <= it.size <= 8, "must have 1 to 8 lines"

pub data Sign { position: Position, lines: Lines }
pub Sign is Json
