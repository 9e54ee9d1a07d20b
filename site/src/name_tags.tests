// Returns the line that each name is written on, for faces that are 15 apart in one row.
fn baselines(people: [Person], y: F64) -> List<F64?> {
  tags = List.filled_by(people.size, index => {
    Tag(people[index], Point { x: 40.0 + 15.0 * F64(index), y }, 8.0)
  })

  place_names(tags).map(place => place.map(name => baseline_of(name).round()))
}

test "a crowded name goes above its face, and is left out only if that's taken too" {
  expect baselines([:ines, :gary, :ines], 100.0) == [120.0, 87.0, 120.0]
  expect baselines([:robot, :robot, :robot], 100.0) == [120.0, 87.0, none]
}

test "a name isn't moved out of the top of the picture" {
  expect baselines([:ines, :gary], 20.0) == [40.0, none]
}
