// A Window can't be generated, so these calls are what tries the claims of `sighting_of`.

test "a visitor is followed as they come, stay, leave and come back" {
  visits = [2, 1, 1, 2, 2, 1].map(visitor => Visit { visitor, at: Moment.epoch() })
  sightings = follow_by_items(visits, visitor: 1, size: 2, step: 1)
  expect sightings.map(sighting => sighting.count) == [1, 2, 1, 0, 1]
  expect sightings.map(sighting => sighting.is_newcomer) == [true, false, false, false, true]
  expect sightings.map(sighting => sighting.is_departure) == [false, false, false, true, false]
}
