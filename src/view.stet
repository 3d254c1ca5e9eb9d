// What the cue ball can see of one ball on, the target, past all the balls that aren't on.
part proofs/view

import ./direction { Direction }
import ./layout { Ball, Point, Position }
import ./ray { Aim, Ray }
import ./shadow { Shadow }
import ./shot { Setup }

pub type Access = full | partial | hidden

// The shots between two directions.
pub data Lane { left: Direction, right: Direction }

pub data Blocker { ball: Ball, hides_left_edge: Bool, hides_right_edge: Bool }

pub data View {
  target: Ball,
  whole: Lane,  // from one edge of the target to the other
  // A bound of the open lane is itself open only if it's an edge that no blocker hides.
  open: Lane?,
  blockers: List<Blocker>,  // nearest to the cue ball first
}

// The shot reaches the target before it touches any ball that isn't on.
pub spec fn is_open(aim: Aim, position: Position, target: Ball) -> Bool {
  setup_of(position, target).is_on_target(aim) and every ball in position.layout.balls {
    if position.is_other(ball) { not setup_of(position, target).is_stopped(aim, ball.center) }
  }
}

pub spec fn has_both_edges_open(position: Position, target: Ball) -> Bool {
  every ball in position.layout.balls {
    if position.is_other(ball) {
      not setup_of(position, target).has_edge_hidden_by(ball.center, 1)
        and not setup_of(position, target).has_edge_hidden_by(ball.center, -1)
    }
  }
}

// The access that the shots themselves give.
pub spec fn true_access(position: Position, target: Ball) -> Access {
  opaque
  if every aim: Aim { not is_open(aim, position, target) } { return :hidden }
  if has_both_edges_open(position, target) { :full } else { :partial }
}

pub spec fn setup_of(position: Position, target: Ball) -> Setup {
  Setup { cue: position.cue, target: target.center, diameter: position.layout.diameter }
}

// The shot is inside the open lane, or along an edge that's reported as open.
pub spec fn View.calls_open(self, aim: Aim) -> Bool {
  @open is some(lane) and lane.admits(aim, @blockers)
}

// The lanes are this position's, so they can be narrowed further.
pub spec fn View.is_true_of(self, position: Position) -> Bool {
  opaque
  position.targets.has(@target)
    and @whole.is_whole(setup_of(position, @target))
    and (every aim: Aim { @calls_open(aim) == is_open(aim, position, @target) })
    and if @open is some(lane) {
      lane.is_part_of(@whole, @blockers) and lane.left.ray().is_left_of(lane.right.ray())
    }
}

pub spec fn Lane.admits(self, aim: Aim, blockers: [Blocker]) -> Bool {
  (to_left, to_right) = (aim.versus(@left.ray()), aim.versus(@right.ray()))
  aim.is_forward()
    and (to_left < 0 or (to_left == 0 and not blockers.any(each_one => each_one.hides_left_edge)))
    and (to_right > 0
      or (to_right == 0 and not blockers.any(each_one => each_one.hides_right_edge)))
}

// The ball is in the way, and hides just the edges that it's said to, which is at least one.
pub spec fn Blocker.is_correct(self, setup: Setup) -> Bool {
  setup.is_blocked_by(@ball.center)
    and @hides_left_edge == setup.has_edge_hidden_by(@ball.center, 1)
    and @hides_right_edge == setup.has_edge_hidden_by(@ball.center, -1)
    and (@hides_left_edge or @hides_right_edge)
}

pub fn of(position: Position, target: Ball) -> View {
  spec setup = setup_of(position, target)
  proved require position.targets.has(target)
  claim result.target == target
  claim shadow.are_edges(result.whole.left.ray(), result.whole.right.ray(), setup)
  claim result.is_true_of(position)

  // Nothing overflows. The only recursion is in big's multiplication.
  claim never panics except ["deep recursion"]

  // Rule 1: a shot is called open exactly when it is.
  claim every aim: Aim { result.calls_open(aim) == is_open(aim, position, target) }

  // Rule 3: a ball is named exactly when some shot at the target meets it no later than the target.
  claim every named in result.blockers { position.is_other(named.ball) and named.is_correct(setup) }
  claim every ball in position.layout.balls {
    if position.is_other(ball) and setup.is_blocked_by(ball.center) {
      result.blockers.any(named => named.ball == ball)
    }
  }

  // They're named nearest first.
  claim every i in 1..result.blockers.size {
    position.cue.distance_squared(result.blockers[i - 1].ball.center)
      <= position.cue.distance_squared(result.blockers[i].ball.center)
  }

  // Rule 4: access is full exactly when neither edge is hidden, and then every shot at the target
  // is open. It's none exactly when no shot is.
  claim (result.access() == :full) == has_both_edges_open(position, target)
  claim (result.access() == :full)
    == every aim: Aim { is_open(aim, position, target) == setup.is_on_target(aim) }
  claim (result.access() == :hidden) == every aim: Aim { not is_open(aim, position, target) }
  claim result.access() == true_access(position, target)

  diameter = position.layout.diameter
  left_edge = shadow.left_edge(position.cue, target.center, diameter)
  whole = Lane { left: left_edge, right: left_edge.mirrored() }

  var open = copy whole, blockers = List<Blocker>()
  others = position.others
  prove setup.is_legal()
  for at, ball in others {
    // The lane and the blockers are exact for the balls so far.
    invariant every aim: Aim {
      open.admits(aim, blockers) == gets_past(aim, setup, others[..at])
    }

    invariant are_blockers_among(blockers, others[..at], setup)

    // A bound moves only when a blocker hides its edge.
    invariant open.is_part_of(whole, blockers)

    prove setup.has_room_for(ball.center)
    proof one_more_ball(setup, others, at)
    cast = shadow.cast(position.cue, target.center, ball.center, diameter) else {
      prove not setup.is_blocked_by(ball.center) by { unfold setup.is_blocked_by(ball.center) }
      continue
    }

    spec (before, earlier) = (open, blockers)
    open.narrow(cast)
    blockers.push(blocker(ball, cast, whole))
    proof narrowing_is_exact(before, open, earlier, blockers, cast, whole, setup, ball.center)
    proof blocker_is_correct(blockers[earlier.size], cast, whole, setup)
    proof blocker_is_added(earlier, blockers, others, at, setup)
  }

  spec unsorted = blockers
  blockers.sort_by(each_one => position.cue.distance_squared(each_one.ball.center))
  proof order_is_ignored(unsorted, blockers)
  proof empty_lane_admits_nothing(open, whole, blockers, setup)
  proof open_shots_get_past_all(others, position, target)
  proof blockers_are_named(unsorted, blockers, others, position, target)
  proof blockers_settle_access(blockers, position, target)

  View { target, whole, open: if open.left.is_left_of(open.right) { open } else { none }, blockers }
}

// Every blocker hides an edge, so both edges can be struck just when there's no blocker.
pub fn View.access(self) -> Access {
  if @open is none { :hidden } else if @blockers.is_empty() { :full } else { :partial }
}

fn Lane.narrow(edit self, cast: Shadow) {
  claim @is_narrowed_from(old self, cast)

  if cast.from_left_to is some(limit) and @left.is_left_of(limit) { @left = limit }
  if cast.from_right_to is some(limit) and limit.is_left_of(@right) { @right = limit }
}

// A shadow hides the edge that it starts from, and the other one too if it reaches that far.
fn blocker(ball: Ball, cast: Shadow, whole: Lane) -> Blocker {
  claim result.ball == ball and result.has_edges_of(cast, whole)

  Blocker {
    ball,
    hides_left_edge: cast.from_left_to is not none
      or (cast.from_right_to is some(limit) and not whole.left.is_left_of(limit)),
    hides_right_edge: cast.from_right_to is not none
      or (cast.from_left_to is some(limit) and not limit.is_left_of(whole.right)),
  }
}
