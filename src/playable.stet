// Which of the open shots reach the target before they touch a cushion. A cushion never snookers,
// so this starts from a view, and is no part of one.
part proofs/playable

import ./cushion
import ./layout { Ball, Cushion, Position, Table }
import ./ray { Aim }
import ./shadow { Shadow }
import ./shot { Setup }
import ./view { Lane, View }

// The shots inside a lane. A bound is one of them only if it's an edge of the target that nothing
// hides.
pub data Fan { lane: Lane, has_left_edge: Bool, has_right_edge: Bool }

// Of the open shots. If there are none, all of them are playable.
pub type Playable = all | only(Fan) | nothing

// The shot reaches the target before it touches any ball that isn't on, or any cushion.
pub spec fn is_playable(aim: Aim, position: Position, target: Ball) -> Bool {
  view.is_open(aim, position, target)
    and if position.layout.bounds is some(area) {
      every side: Cushion {
        not view.setup_of(position, target).is_stopped_by_cushion(aim, side, area)
      }
    }
}

pub spec fn Playable.admits(self, aim: Aim, seen: View) -> Bool {
  match self {
    :all => seen.calls_open(aim)
    :only(fan) => fan.admits(aim)
    :nothing => false
  }
}

pub spec fn Fan.admits(self, aim: Aim) -> Bool {
  (to_left, to_right) = (aim.versus(@lane.left.ray()), aim.versus(@lane.right.ray()))
  aim.is_forward()
    and (to_left < 0 or (to_left == 0 and @has_left_edge))
    and (to_right > 0 or (to_right == 0 and @has_right_edge))
}

pub fn of(position: Position, seen: View) -> Playable {
  proved require seen.is_true_of(position)

  // Nothing overflows. The only recursion is in big's multiplication.
  claim never panics except ["deep recursion"]

  // Rule 8: a shot is called playable exactly when it is.
  claim every aim: Aim {
    result.admits(aim, seen) == is_playable(aim, position, seen.target)
  }

  // A cushion is blamed exactly when it takes an open shot.
  claim (result is not :all) == any aim: Aim {
    view.is_open(aim, position, seen.target) and not is_playable(aim, position, seen.target)
  }

  // A lane that's left has a shot in it.
  claim if result is :only(_) {
    any aim: Aim { is_playable(aim, position, seen.target) }
  }

  spec setup = view.setup_of(position, seen.target)
  area = position.layout.bounds else return :all
  var fan = Fan {
    lane: seen.open else return :all,
    has_left_edge: not seen.blockers.any(blocker => blocker.hides_left_edge),
    has_right_edge: not seen.blockers.any(blocker => blocker.hides_right_edge),
  }

  target = seen.target.center
  var is_cut = false
  for at, side in Cushion.all {
    // The fan is exact for the cushions so far.
    invariant every aim: Aim {
      fan.admits(aim) == gets_past(aim, position, seen.target, area, Cushion.all[..at])
    }

    invariant fan.is_part_of(seen.whole)
    invariant is_cut == any aim: Aim {
      view.is_open(aim, position, seen.target) and not fan.admits(aim)
    }

    invariant is_cut or fan.lane.left.ray().is_left_of(fan.lane.right.ray())

    proof one_more_cushion(position, seen.target, area, Cushion.all, at)
    cast = cushion.cast(position.cue, target, side, area, position.layout.diameter) else continue
    spec (before, was_cut) = (fan, is_cut)
    if fan.cut(cast) { is_cut = true }
    proof cut_is_exact(before, fan, cast, seen.whole, setup)
    proof if is_cut and not was_cut { cut_takes_a_shot(before, cast, seen.whole, setup) }
  }

  proof playable_shots_get_past_all(position, seen.target, area, Cushion.all)
  proof empty_fan_admits_nothing(fan, seen.whole, setup)
  if not is_cut { return :all }
  if fan.lane.left.is_left_of(fan.lane.right) { :only(fan) } else { :nothing }
}

// Returns true if the shadow reaches into the fan. It takes the edge that it starts from, even if
// that's its only shot.
fn Fan.cut(edit self, cast: Shadow) -> Bool {
  claim @is_cut_from(old self, cast)
  claim result == ((old self).loses_left_to(cast) or (old self).loses_right_to(cast))

  var is_cut = false
  if cast.from_left_to is some(limit) and (@has_left_edge or @lane.left.is_left_of(limit)) {
    (@lane.left, @has_left_edge, is_cut) = (limit, false, true)
  }

  if cast.from_right_to is some(limit) and (@has_right_edge or limit.is_left_of(@lane.right)) {
    (@lane.right, @has_right_edge, is_cut) = (limit, false, true)
  }

  is_cut
}
