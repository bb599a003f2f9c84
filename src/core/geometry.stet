// Points and boxes in whole font units. x runs to the right, and y runs up.
import json { Json }

// This is nearly a thousand ems, even at TeX's 2^20 units to the em.
const max_units = 1_000_000_000

pub type Units = Int where -max_units <= it <= max_units
pub type Width = Int where 0 <= it <= max_units

// A position that was worked out doesn't fit in Units.
pub data OutOfRange {}

fn to_units(value: Int) -> Units { Units.of(value) else fail OutOfRange {} }

pub data Point is Json { x: Units, y: Units }

pub const origin = Point { x: 0, y: 0 }

pub fn Point.moved(self, offset: Point) -> Point {
  Point { x: to_units(@x + offset.x), y: to_units(@y + offset.y) }
}

// Returns the offset that moves this point onto the target.
pub fn Point.offset_to(self, target: Point) -> Point {
  Point { x: to_units(target.x - @x), y: to_units(target.y - @y) }
}

pub data Bounds is Json { left: Units, bottom: Units, right: Units, top: Units }
  where left <= right and bottom <= top

pub fn Bounds.moved(self, offset: Point) -> Bounds {
  Bounds {
    left: to_units(@left + offset.x),
    bottom: to_units(@bottom + offset.y),
    right: to_units(@right + offset.x),
    top: to_units(@top + offset.y),
  }
}

// Returns the smallest box that holds both.
pub fn Bounds.union(self, other: Bounds) -> Bounds {
  Bounds {
    left: min(@left, other.left),
    bottom: min(@bottom, other.bottom),
    right: max(@right, other.right),
    top: max(@top, other.top),
  }
}

// Whether the box has the unit square whose lower left corner is (x, y).
spec fn covers(box: Bounds, x: Int, y: Int) -> Bool {
  box.left <= x < box.right and box.bottom <= y < box.top
}

// Returns the area that two boxes share. Boxes that only touch share none.
pub fn Bounds.overlap(self, other: Bounds) -> Bounds? {
  claim every x: Int {
    every y: Int {
      (result is some(both) and covers(both, x, y)) == (covers(self, x, y) and covers(other, x, y))
    }
  }

  claim if result is some(both) { covers(both, both.left, both.bottom) }

  (left, right) = (max(@left, other.left), min(@right, other.right))
  (bottom, top) = (max(@bottom, other.bottom), min(@top, other.top))
  if left < right and bottom < top { Bounds { left, bottom, right, top } } else { none }
}
