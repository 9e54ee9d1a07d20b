import ./week { Day }

test "a desk is drawn on a rug exactly when it's on that list" {
  plan = each(Day.all).plan()
  for index, rug in plan.rugs {
    area = rug_area(rug, index)
    for desk in 0..plan.seats.size {
      place = desk_at(plan, desk)
      is_inside = area.x < place.x < area.x + area.width and area.y < place.y < area.y + area.height
      expect is_inside == plan.directory().lists[index].has(desk)
    }
  }
}

expect Day.monday.plan().directory().lists == [[0, 1, 2, 4, 5, 6], [1, 2, 3, 5, 6, 7]]
