import ./week { Day }

test "a desk is drawn on a rug exactly when it's on that list" {
  plan = each(Day.all).plan()
  for index, rug in plan.rugs {
    area = rug_area(rug, index)
    for desk in 0..plan.seats.size {
      place = desk_at(plan, desk)
      is_inside = area.x < place.x < area.x + area.width and area.y < place.y < area.y + area.height
      expect is_inside == plan.directory().lists[index].has(desk)
    }
  }
}

expect Day.monday.plan().directory().lists == [[0, 1, 2, 4, 5, 6], [1, 2, 3, 5, 6, 7]]

// The claims about a tree's names rely on this, as the code does.
test "two areas overlap exactly when they share more than an edge" {
  area = Area { x: 0.0, y: 0.0, width: 3.0, height: 2.0 }
  for x in -5..=5 {
    for y in -5..=5 {
      other = Area { x: F64(x), y: F64(y), width: 2.0, height: 4.0 }
      expect area.overlaps(other) == (-1 <= x <= 2 and -3 <= y <= 1)
    }
  }
}
