// How the names of places are compared.
import unicode
import ./sign { Sign }

// A driver reads "MILLBROOK" and "Millbrook" as the same place.
pub fn place_key(place: Str) -> Text { unicode.name_key(place) }

// The key of each spelling that some signs use. Working one out can take longer than a whole trip,
// unless it's ASCII, so a check does that just once.
pub type PlaceKeys { by_spelling: Map<Text, Text> = Map() }
  claim every place, key in @by_spelling { key == place_key(place) }

pub fn PlaceKeys.new(signs: Map<Text, Sign>) -> PlaceKeys {
  var keys = PlaceKeys {}
  for _, sign in signs {
    for line in sign.lines { keys.learn(line.place) }
  }

  keys
}

fn PlaceKeys.learn(edit self, place: Str) {
  if not @by_spelling.has(place) { @by_spelling[place] = place_key(place) }
}

pub fn PlaceKeys.key_for(self, place: Str) -> Text {
  claim result == place_key(place)

  @by_spelling.get(place) else place_key(place)
}
