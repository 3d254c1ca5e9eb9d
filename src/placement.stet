// Finds a place in the picture for each ball's name, one after another. A name tries places all
// around its ball, farther and farther out, and takes the least awkward one that's clear.
import math { tau }
import ./label { Label, Measured }
import ./shape { Circle, Frame, Place, Segment }

// A snooker table has 22. The search slows down steeply in a larger pack, so beyond this each name
// just goes up and to the right.
const max_searched_balls = 32

const direction_count = 48
const round_count = 3

// In letters. A name that's any farther from its ball is tied to it.
const max_untied_gap = 0.6

// What each flaw costs, as the number of letters that a name would move to avoid it.
const cost_of_tie = 1.5
const cost_of_leaving_page = 2.0
const cost_of_standing_by_other_ball = 5.0
const cost_of_covering_mark = 10.0
const cost_of_tie_into_crowd = 10.0
const cost_of_tie_over_tie = 10.0
const cost_of_tie_over_ball = 10.0
const cost_of_tie_over_middle = 25.0  // where that ball's own tie starts
const cost_of_tie_through_name = 100.0

pub data NamedBall { name: Text, disk: Circle }

// What the names have to avoid, and the page that they should stay on. `letter` is the font's size.
pub data Obstacles {
  balls: List<NamedBall>,
  marks: List<Circle>,  // the practice positions
  page: Frame,          // before it grows
  letter: F64,
}

// Returns a label for each ball.
pub fn labels(obstacles: Obstacles) -> List<Label> {
  if obstacles.balls.size > max_searched_balls {
    return obstacles.balls.map(ball => {
      obstacles.label_at(label.measure(ball.name), ball.disk, tau / 8.0, max_untied_gap)
    })
  }

  // The middle of a pack goes first, while there's still a way out of it. In the later rounds, each
  // name is lifted and placed again, now that it can see all the others.
  balls = obstacles.balls.sorted_by(ball => -obstacles.crowding_at(ball.disk.center, ball))
  var placed = List<Label>()
  for round in 0..round_count {
    for ball in balls {
      if round > 0 { _ = placed.remove(0) }
      placed.push(obstacles.best_label(ball, placed))
    }
  }

  placed
}

// It's larger the nearer the other balls are to this place.
fn Obstacles.crowding_at(self, at: Place, ball: NamedBall) -> F64 {
  var total = 0.0
  for other in @balls {
    if other.name != ball.name { total += 1.0 / at.distance_to(other.disk.center) }
  }

  total
}

// There's always a clear place far enough out, so this ends.
fn Obstacles.best_label(self, ball: NamedBall, placed: [Label]) -> Label {
  measured = label.measure(ball.name)
  var best: Label? = none, least = F64.infinity(), gap = 0.25
  while gap < least {
    for turn in 0..direction_count {
      // The first is up and to the right, and none is straight up or down.
      angle = tau / 8.0 + tau * (F64(turn) + 0.5) / F64(direction_count)
      var tried = @label_at(measured, ball.disk, angle, gap)
      if not @is_clear(tried.frame, placed) { continue }
      if gap <= max_untied_gap and @is_plainly_own(tried.frame, ball) { tried.tie = none }

      // There may be millions of marks, so they're only looked at for a place that could win.
      var cost = gap + @cost_of_flaws(tried, ball, placed)
      if cost < least and @marks.any(mark => tried.frame.gap_to(mark) < 0.0) {
        cost += cost_of_covering_mark
      }

      if cost < least {
        least = cost
        best = tried
      }
    }

    gap = 1.15 * gap + 0.25
  }

  best else panic("a place with a cost was kept")
}

// The label is `gap` letters from the ball, and tied to it. The tie starts well inside the ball, so
// that it can't be taken for a neighbor's.
fn Obstacles.label_at(self, measured: Measured, ball: Circle, angle: F64, gap: F64) -> Label {
  Circle { center, radius } = ball
  start = center.moved(angle, radius / 3.0)
  end = center.moved(angle, radius + gap * @letter)
  Label(measured, Segment { start, end }, @letter)
}

fn Obstacles.is_clear(self, frame: Frame, placed: [Label]) -> Bool {
  @balls.all(ball => frame.gap_to(ball.disk) > 0.0)
    and not placed.any(other => other.frame.overlaps(frame))
}

// All of the frame is nearer to this ball than to any other.
fn Obstacles.is_plainly_own(self, frame: Frame, ball: NamedBall) -> Bool {
  frame.corners().all(corner => {
    distance = corner.distance_to(ball.disk.center)
    @balls.all(other => other.name == ball.name or corner.distance_to(other.disk.center) > distance)
  })
}

fn Obstacles.cost_of_flaws(self, tried: Label, ball: NamedBall, placed: [Label]) -> F64 {
  var cost = 0.0
  if not tried.frame.corners().all(corner => @page.holds(corner)) { cost += cost_of_leaving_page }
  for other in placed {
    if other.tie is some(line) and line.meets_frame(tried.frame) {
      cost += cost_of_tie_through_name
    }
  }

  tie = tried.tie else return cost
  cost += cost_of_tie
  if @crowding_at(tie.start, ball) > @crowding_at(ball.disk.center, ball) {
    cost += cost_of_tie_into_crowd
  }

  if @balls.any(other => other.name != ball.name and tried.frame.gap_to(other.disk) < @letter) {
    cost += cost_of_standing_by_other_ball
  }

  for other in @balls {
    if other.name == ball.name { continue }
    distance = tie.distance_to(other.disk.center)
    if distance < other.disk.radius { cost += cost_of_tie_over_ball }
    if distance < 0.7 * other.disk.radius { cost += cost_of_tie_over_middle }
  }

  for other in placed {
    if tie.meets_frame(other.frame) { cost += cost_of_tie_through_name }
    if other.tie is some(line) and line.crosses(tie) { cost += cost_of_tie_over_tie }
  }

  cost
}
