// Where the names go in a family tree's picture, in the drawing's units.
import ./geometry { Area, Point }
import ./people { Person }

// Each name is drawn at exactly this width, so the room that it takes is the same in every font.
// These are the natural widths in bold Arial, at the size that tree_picture.css gives.
pub table name_width(person: Person) -> F64 {
  :maud  => 28.7
  :gary  => 25.1
  :priya => 26.9
  :tom   => 22.4
  :ines  => 22.0
  :kofi  => 21.4
  :bea   => 20.2
  :ravi  => 23.2
  :olga  => 24.4
  :sam   => 23.2
  :yuki  => 22.6
  :dev   => 20.2
  :noor  => 25.7
  :hank  => 26.9
  :lucia => 28.7
  :wen   => 23.0
  :abe   => 20.8
  :zara  => 23.2
  :finn  => 23.2
  :mina  => 25.1
  :otto  => 22.6
  :cleo  => 23.8
  :boss  => 46.4
  :robot => 55.0
}

// How far a name reaches above and below the line that it's written on.
const ascent = 10.0
const descent = 2.4

// A name's pale outline would eat into another that was any closer than this.
const outline = 1.5

// The room that a face takes, and that its name takes in its usual place.
pub data Tag { face: Area, below: Area }

pub fn Tag.new(person: Person, middle: Point, radius: F64) -> Tag {
  // A face's ring reaches a little past its radius, and a bun a little further.
  (ring, bun) = (radius * 34.0 / 32.0, radius * 36.0 / 32.0)
  width = name_width(person) + outline
  Tag {
    face: Area { x: middle.x - ring, y: middle.y - bun, width: 2.0 * ring, height: bun + ring },
    below: Area {
      x: middle.x - width / 2.0,
      y: middle.y + radius + 2.0,
      width,
      height: ascent + descent,
    },
  }
}

pub fn baseline_of(name: Area) -> F64 { name.y + ascent }

// Returns the place of each tag's name: below its face, or else above it, or else none.
pub fn place_names(tags: [Tag]) -> List<Area?> {
  claim result.size == tags.size and are_apart(result, tags) and do_clear_names_stay(result, tags)

  var places = List<Area?>()
  for index, tag in tags {
    invariant places.size == index and are_apart(places, tags) and do_clear_names_stay(places, tags)
    invariant every other, place in places {
      if place is some(name) { identical(name, tags[other].below) or is_spare(name, tags) }
    }

    above = Area { ..tag.below, y: tag.face.y - outline - tag.below.height }
    if is_free(tag.below, index, tags, places) {
      places.push(tag.below)
    } else if is_free(above, index, tags, places) and is_spare(above, tags) {
      places.push(above)
    } else {
      places.push(none)
    }
  }

  places
}

fn is_free(name: Area, owner: Size, tags: [Tag], taken: [Area?]) -> Bool {
  claim result
    == ((every index, tag in tags { index == owner or not name.overlaps(tag.face) })
      and every place in taken { not (place is some(other) and name.overlaps(other)) })

  for index, tag in tags {
    if index != owner and name.overlaps(tag.face) { return false }
  }

  not taken.any(place => place is some(other) and name.overlaps(other))
}

// A name that's moved has to stay in the picture, and out of every name's usual place.
fn is_spare(name: Area, tags: [Tag]) -> Bool {
  name.y >= 0.0 and not tags.any(tag => tag.below.overlaps(name))
}

// Whether no name that shows overlaps another name, or someone else's face.
spec fn are_apart(places: [Area?], tags: [Tag]) -> Bool {
  every index, place in places {
    every other, tag in tags {
      if other != index and place is some(name) {
        not name.overlaps(tag.face)
          and not (other < places.size and places[other] is some(next) and name.overlaps(next))
      }
    }
  }
}

// Whether each name is below its face, unless it wouldn't be clear with every name there.
spec fn do_clear_names_stay(places: [Area?], tags: [Tag]) -> Bool {
  every index, place in places {
    usual = tags[index].below
    identical(place, some(usual)) or any other, tag in tags {
      other != index and (usual.overlaps(tag.face) or usual.overlaps(tag.below))
    }
  }
}
