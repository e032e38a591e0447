import ./geography { Latitude, Longitude }

fn neighbour(station: Str, latitude: Latitude, longitude: Longitude) -> Neighbour {
  Neighbour {
    station,
    position: Position { latitude, longitude },
    temperatures: Temperatures { min: 4, max: 12 },
  }
}

fn chosen(neighbours: [Neighbour]) -> Text? {
  here = Position { latitude: 60.0, longitude: 0.0 }
  (try estimate(here, neighbours)).estimated_from
}

test "the nearest neighbour is the nearest on the ground, and not in degrees" {
  expect chosen([neighbour("north", 61.0, 0.0), neighbour("east", 60.0, 1.5)]) == "east"
}

test "a tie goes to the first neighbour" {
  (north, south) = (neighbour("north", 60.1, 0.0), neighbour("south", 59.9, 0.0))
  expect chosen([north, south]) == "north" and chosen([south, north]) == "south"
}

test "there's no estimate without a neighbour" { expect chosen([]) is none }
