// Where the counter's grid appears on the stage. Everything here is measured in squares.
import ../rules/grid { Area, Spot }
import ../rules/lay { Cloth }

pub data Point { x: F64, y: F64 }

pub fn Point.toward(self, other: Point, share: F64) -> Point {
  Point { x: @x + (other.x - @x) * share, y: @y + (other.y - @y) * share }
}

pub fn Point.spot(self) -> Spot {
  Spot { x: @x.floor().to_int_clamped(-1000, 1000), y: @y.floor().to_int_clamped(-1000, 1000) }
}

// A hand that's aiming for the hem often lands just outside it.
pub fn Point.is_near(self, area: Area) -> Bool {
  slack = 0.3
  F64(area.left) - slack < @x < F64(area.right) + slack
    and F64(area.top) - slack < @y < F64(area.bottom) + slack
}

pub fn middle_of(area: Area) -> Point {
  Point { x: F64(area.left + area.right) / 2.0, y: F64(area.top + area.bottom) / 2.0 }
}

// This leaves room for the fold buttons all round a flat towel.
const margin = 0.75

pub data Camera { center: Point, width: F64, height: F64 }

pub fn Camera.new(cloth: Cloth, center: Point) -> Camera {
  Camera {
    center,
    width: F64(cloth.columns) + 2.0 * margin,
    height: F64(cloth.rows) + 2.0 * margin,
  }
}

fn Camera.corner(self) -> Point {
  Point { x: @center.x - @width / 2.0, y: @center.y - @height / 2.0 }
}

pub fn Camera.view_box(self) -> Text {
  [@corner().x, @corner().y, @width, @height].map(length => (100.0 * length).to_fixed(1)).join(" ")
}

// How far across and down the stage a point is, from 0 to 100.
pub fn Camera.percents(self, point: Point) -> Point {
  Point {
    x: 100.0 * (point.x - @corner().x) / @width,
    y: 100.0 * (point.y - @corner().y) / @height,
  }
}

// The point that's under the pointer, for an event on the stage's picture.
pub fn Camera.point_of(self, event: PointerEvent) -> Point {
  Point {
    x: @corner().x + @width * event.x / event.width,
    y: @corner().y + @height * event.y / event.height,
  }
}
