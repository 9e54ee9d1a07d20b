// Where things are in the picture of the office.
import ./plan { Plan, Rug }

const cell_width = 156.0
const cell_height = 160.0
const margin = 20.0

pub data Point { x: F64, y: F64 }
pub data Area { x: F64, y: F64, width: F64, height: F64 }

pub fn Area.overlaps(self, other: Area) -> Bool {
  @x < other.x + other.width
    and other.x < @x + @width
    and @y < other.y + other.height
    and other.y < @y + @height
}

// Held mail hovers at these, measured from the middle of a desk. Urgent mail has the other side to
// itself, so that it never covers a pile.
const tray = Point { x: 46.0, y: -14.0 }
const urgent_tray = Point { x: -51.0, y: 0.0 }

pub fn floor_width(plan: Plan) -> F64 { F64(plan.columns) * cell_width + 2.0 * margin }
pub fn floor_height(plan: Plan) -> F64 { F64(plan.rows()) * cell_height + 2.0 * margin }

pub fn row_top(row: Int) -> F64 { margin + F64(row) * cell_height }

pub fn desk_at(plan: Plan, desk: Size) -> Point {
  Point {
    x: margin + (F64(desk % plan.columns) + 0.5) * cell_width,
    y: margin + (F64(desk / plan.columns) + 0.48) * cell_height,
  }
}

pub fn tray_at(plan: Plan, desk: Size, is_urgent: Bool = false) -> Point {
  middle = desk_at(plan, desk)
  offset = if is_urgent { urgent_tray } else { tray }
  Point { x: middle.x + offset.x, y: middle.y + offset.y }
}

// Whether anything within `reach` of this place could be over someone's name or dots.
pub fn is_near_a_name(plan: Plan, place: Point, reach: F64) -> Bool {
  for desk in 0..plan.seats.size {
    middle = desk_at(plan, desk)
    (x, y) = (place.x - middle.x, place.y - middle.y)
    if x.abs() < 56.0 + reach and 20.0 - reach < y < 66.0 + reach { return true }
  }

  false
}

// Each rug is a little smaller than the one before, so that no two edges coincide.
pub fn rug_area(rug: Rug, index: Size) -> Area {
  inset = 5.0 * F64(index) - 4.0
  Area {
    x: margin + F64(rug.left) * cell_width + inset,
    y: row_top(rug.top) + inset,
    width: F64(rug.right - rug.left + 1) * cell_width - 2.0 * inset,
    height: F64(rug.bottom - rug.top + 1) * cell_height - 2.0 * inset,
  }
}
