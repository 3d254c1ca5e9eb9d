// What the cue ball can see of the target, past all the other balls.
import ./direction { Direction }
import ./layout { Ball, Position }
import ./shadow { Shadow }

pub type Access = full | partial | hidden

// The shots between two directions.
pub data Lane { left: Direction, right: Direction }

pub data Blocker { ball: Ball, hides_left_edge: Bool, hides_right_edge: Bool }

pub data View {
  whole: Lane,  // from one edge of the target to the other
  // A bound of the open lane is itself open only if it's an edge that no blocker hides.
  open: Lane?,
  blockers: List<Blocker>,  // nearest to the cue ball first
}

pub fn of(position: Position) -> View {
  target = position.target().center
  diameter = position.layout.diameter
  left_edge = shadow.left_edge(position.cue, target, diameter)
  whole = Lane { left: left_edge, right: left_edge.mirrored() }

  var open = copy whole, blockers = List<Blocker>()
  for ball in position.others() {
    cast = shadow.cast(position.cue, target, ball.center, diameter) else continue
    open.narrow(cast)
    blockers.push(blocker(ball, cast, whole))
  }

  blockers.sort_by(each_one => position.cue.distance_squared(each_one.ball.center))
  View { whole, open: if open.left.is_left_of(open.right) { open } else { none }, blockers }
}

// Every blocker hides an edge, so both edges can be struck just when there's no blocker.
pub fn View.access(self) -> Access {
  if @open is none { :hidden } else if @blockers.is_empty() { :full } else { :partial }
}

fn Lane.narrow(edit self, cast: Shadow) {
  if cast.from_left_to is some(limit) and @left.is_left_of(limit) { @left = limit }
  if cast.from_right_to is some(limit) and limit.is_left_of(@right) { @right = limit }
}

// A shadow hides the edge that it starts from, and the other one too if it reaches that far.
fn blocker(ball: Ball, cast: Shadow, whole: Lane) -> Blocker {
  Blocker {
    ball,
    hides_left_edge: cast.from_left_to is not none
      or (cast.from_right_to is some(limit) and not whole.left.is_left_of(limit)),
    hides_right_edge: cast.from_right_to is not none
      or (cast.from_left_to is some(limit) and not limit.is_left_of(whole.right)),
  }
}
