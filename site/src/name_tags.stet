// Where the names go in a family tree's picture, in the drawing's units.
import ./geometry { Area, Point }
import ./people { Person }

// Each name is drawn at exactly this width, so the room that it takes is the same in every font.
// These are the natural widths in bold Arial, at the size that tree_picture.css gives.
pub table name_width(person: Person) -> F64 {
  :maud  => 28.7
  :gary  => 25.1
  :priya => 26.9
  :tom   => 22.4
  :ines  => 22.0
  :kofi  => 21.4
  :bea   => 20.2
  :ravi  => 23.2
  :olga  => 24.4
  :sam   => 23.2
  :yuki  => 22.6
  :dev   => 20.2
  :noor  => 25.7
  :hank  => 26.9
  :lucia => 28.7
  :wen   => 23.0
  :abe   => 20.8
  :zara  => 23.2
  :finn  => 23.2
  :mina  => 25.1
  :otto  => 22.6
  :cleo  => 23.8
  :boss  => 46.4
  :robot => 55.0
}

// How far a name reaches above and below the line that it's written on.
const ascent = 10.0
const descent = 2.4

// A name's pale outline would eat into another that was any closer than this.
const outline = 1.5

// The room that a face takes, and that its name takes in its usual place.
pub data Tag { face: Area, below: Area }

pub fn Tag.new(person: Person, middle: Point, radius: F64) -> Tag {
  // A face's ring reaches a little past its radius, and a bun a little further.
  (ring, bun) = (radius * 34.0 / 32.0, radius * 36.0 / 32.0)
  width = name_width(person) + outline
  Tag {
    face: Area { x: middle.x - ring, y: middle.y - bun, width: 2.0 * ring, height: bun + ring },
    below: Area {
      x: middle.x - width / 2.0,
      y: middle.y + radius + 2.0,
      width,
      height: ascent + descent,
    },
  }
}

pub fn baseline_of(name: Area) -> F64 { name.y + ascent }

// Returns the place of each tag's name, or none for one that's left out.
pub fn place_names(tags: [Tag]) -> List<Area?> {
  claim result.size == tags.size

  // No name that shows overlaps another name, or someone else's face.
  claim every index, place in result {
    every other, tag in tags {
      if other != index and place is some(name) {
        not name.overlaps(tag.face) and not (result[other] is some(next) and name.overlaps(next))
      }
    }
  }

  // A name stays below its face if it would be clear there with every other name below too.
  claim every index, tag in tags {
    identical(result[index], some(tag.below)) or any other, next in tags {
      other != index and (tag.below.overlaps(next.face) or tag.below.overlaps(next.below))
    }
  }

  tags.map(tag => some(tag.below))
}
