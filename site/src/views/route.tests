import ../music/notation { line }

fn route_of(lead: Str) -> Route { Route.through(line(lead), 64) else panic("there's no route") }

test "the rails run along each note, and are halfway to the next where the two meet" {
  route = route_of("C6 - - - C5 - - -")
  expect [route.height(40), route.height(80), route.height(120)] == [15.0, 75.0, 135.0]
}

test "one note makes a straight line, even at the end of the song" {
  expect route_of(". ".repeat(63) + "C5").heights.all(height => height == 135.0)
}

expect Route.through([], 64) is none

test "vehicles follow each other, and tilt on a slope" {
  route = route_of("C6 - - - - - - - C5 - - -")
  expect route.places(100.0, 2, 30.0).map(place => (place.x.round(), place.y, place.degrees))
    == [(100.0, 15.0, 0.0), (70.0, 15.0, 0.0)]
  expect 70.0 < route.places(160.0, 1, 30.0)[0].degrees < 90.0
}
