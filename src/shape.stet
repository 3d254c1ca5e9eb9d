// Shapes in the SVG, where y runs down.

pub data Place { x: F64, y: F64 }
pub data Frame { left: F64, top: F64, width: F64, height: F64 }
pub data Circle { center: Place, radius: F64 }
pub data Segment { start: Place, end: Place }

pub fn Place.distance_to(self, other: Place) -> F64 {
  ((@x - other.x).powi(2) + (@y - other.y).powi(2)).sqrt()
}

// The angle is counterclockwise from the right, in radians.
pub fn Place.moved(self, angle: F64, distance: F64) -> Place {
  Place { x: @x + distance * angle.cos(), y: @y - distance * angle.sin() }
}

pub fn Frame.right(self) -> F64 { @left + @width }
pub fn Frame.bottom(self) -> F64 { @top + @height }

pub fn Frame.taller_by(self, length: F64) -> Frame { Frame { ..self, height: @height + length } }

pub fn Frame.corners(self) -> [Place; 4] {
  [
    Place { x: @left, y: @top },
    Place { x: @right(), y: @top },
    Place { x: @right(), y: @bottom() },
    Place { x: @left, y: @bottom() },
  ]
}

pub fn Frame.holds(self, at: Place) -> Bool {
  @left <= at.x <= @right() and @top <= at.y <= @bottom()
}

pub fn Frame.overlaps(self, other: Frame) -> Bool {
  @left < other.right()
    and other.left < @right()
    and @top < other.bottom()
    and other.top < @bottom()
}

// This is negative if they overlap.
pub fn Frame.gap_to(self, circle: Circle) -> F64 {
  (x, y) = (circle.center.x, circle.center.y)
  nearest = Place { x: x.clamp(@left, @right()), y: y.clamp(@top, @bottom()) }
  nearest.distance_to(circle.center) - circle.radius
}

pub fn Segment.crosses(self, other: Segment) -> Bool { @parts(other) and other.parts(self) }

pub fn Segment.meets_frame(self, frame: Frame) -> Bool {
  corners = frame.corners()
  frame.holds(@start) or [0, 1, 2, 3].any(side => {
    @crosses(Segment { start: corners[side], end: corners[(side + 1) % 4] })
  })
}

pub fn Segment.distance_to(self, at: Place) -> F64 {
  (across, down) = (@end.x - @start.x, @end.y - @start.y)
  along = (at.x - @start.x) * across + (at.y - @start.y) * down
  part = (along / (across * across + down * down)).clamp(0.0, 1.0)
  nearest = Place { x: @start.x + part * across, y: @start.y + part * down }
  nearest.distance_to(at)
}

// The other's ends are on opposite sides of the line through this one.
fn Segment.parts(self, other: Segment) -> Bool { @side_of(other.start) * @side_of(other.end) < 0.0 }

fn Segment.side_of(self, at: Place) -> F64 {
  (@end.x - @start.x) * (at.y - @start.y) - (@end.y - @start.y) * (at.x - @start.x)
}
