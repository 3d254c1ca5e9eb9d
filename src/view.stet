// What the cue ball can see of the target, past all the other balls.
part proofs/view

import ./direction { Direction }
import ./layout { Ball, Point, Position }
import ./ray { Aim }
import ./shadow { Shadow }
import ./shot { Setup }

pub type Access = full | partial | hidden

// The shots between two directions.
pub data Lane { left: Direction, right: Direction }

pub data Blocker { ball: Ball, hides_left_edge: Bool, hides_right_edge: Bool }

pub data View {
  whole: Lane,  // from one edge of the target to the other
  // A bound of the open lane is itself open only if it's an edge that no blocker hides.
  open: Lane?,
  blockers: List<Blocker>,  // nearest to the cue ball first
}

// The shot reaches the target before it touches any other ball.
pub spec fn is_open(aim: Aim, position: Position) -> Bool {
  setup_of(position).is_on_target(aim) and every ball in position.layout.balls {
    if position.is_other(ball) { not setup_of(position).is_stopped(aim, ball.center) }
  }
}

pub spec fn setup_of(position: Position) -> Setup {
  Setup { cue: position.cue, target: position.target().center, diameter: position.layout.diameter }
}

// The shot is inside the open lane, or along an edge that's reported as open.
pub spec fn View.calls_open(self, aim: Aim) -> Bool {
  @open is some(lane) and lane.admits(aim, @blockers)
}

pub spec fn Lane.admits(self, aim: Aim, blockers: [Blocker]) -> Bool {
  (to_left, to_right) = (aim.versus(@left.ray()), aim.versus(@right.ray()))
  aim.is_forward()
    and (to_left < 0 or (to_left == 0 and not blockers.any(each_one => each_one.hides_left_edge)))
    and (to_right > 0
      or (to_right == 0 and not blockers.any(each_one => each_one.hides_right_edge)))
}

pub fn of(position: Position) -> View {
  spec setup = setup_of(position)
  claim shadow.are_edges(result.whole.left.ray(), result.whole.right.ray(), setup)

  // Rule 1: a shot is called open exactly when it is.
  claim every aim: Aim { result.calls_open(aim) == is_open(aim, position) }

  target = position.target().center
  diameter = position.layout.diameter
  left_edge = shadow.left_edge(position.cue, target, diameter)
  whole = Lane { left: left_edge, right: left_edge.mirrored() }

  var open = copy whole, blockers = List<Blocker>()
  others = position.others()
  prove setup.is_legal()
  prove whole.is_whole(setup)
  proof nothing_is_shut_at_first(whole, setup)
  for at, ball in others {
    invariant open.is_part_of(whole, blockers)
    invariant every aim: Aim {
      open.admits(aim, blockers) == gets_past(aim, setup, others[..at])
    }

    prove setup.has_room_for(ball.center)
    prove every aim: Aim {
      gets_past(aim, setup, others[..at + 1])
        == (gets_past(aim, setup, others[..at]) and not setup.is_stopped(aim, ball.center))
    } by {
      one_more_ball(aim, setup, others, at)
    }

    cast = shadow.cast(position.cue, target, ball.center, diameter) else continue
    spec (before, earlier) = (open, blockers)
    prove is_shadow_of(cast, setup, ball.center)
    open.narrow(cast)
    blockers.push(blocker(ball, cast, whole))
    proof narrowing_is_exact(before, open, earlier, blockers, cast, whole, setup, ball.center)
  }

  spec unsorted = blockers
  blockers.sort_by(each_one => position.cue.distance_squared(each_one.ball.center))
  proof order_is_ignored(unsorted, blockers)
  proof empty_lane_admits_nothing(open, whole, blockers, setup)
  prove every aim: Aim { gets_past(aim, setup, others) == is_open(aim, position) } by {
    unfold gets_past(aim, setup, others)
  }

  View { whole, open: if open.left.is_left_of(open.right) { open } else { none }, blockers }
}

// Every blocker hides an edge, so both edges can be struck just when there's no blocker.
pub fn View.access(self) -> Access {
  if @open is none { :hidden } else if @blockers.is_empty() { :full } else { :partial }
}

fn Lane.narrow(edit self, cast: Shadow) {
  claim @is_narrowed_from(old self, cast)

  if cast.from_left_to is some(limit) and @left.is_left_of(limit) { @left = limit }
  if cast.from_right_to is some(limit) and limit.is_left_of(@right) { @right = limit }
}

// A shadow hides the edge that it starts from, and the other one too if it reaches that far.
fn blocker(ball: Ball, cast: Shadow, whole: Lane) -> Blocker {
  claim result.ball == ball and result.has_edges_of(cast, whole)

  Blocker {
    ball,
    hides_left_edge: cast.from_left_to is not none
      or (cast.from_right_to is some(limit) and not whole.left.is_left_of(limit)),
    hides_right_edge: cast.from_right_to is not none
      or (cast.from_left_to is some(limit) and not limit.is_left_of(whole.right)),
  }
}
