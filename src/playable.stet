// Which of the open shots reach the target before they touch a cushion. A cushion never snookers,
// so this starts from a view, and is no part of one.
import ./cushion
import ./layout { Cushion, Position }
import ./shadow { Shadow }
import ./view { Lane, View }

// The shots inside a lane. A bound is one of them only if it's an edge of the target that nothing
// hides.
pub data Fan { lane: Lane, has_left_edge: Bool, has_right_edge: Bool }

// Of the open shots. If there are none, all of them are playable.
pub type Playable = all | only(Fan) | nothing

pub fn of(position: Position, seen: View) -> Playable {
  area = position.layout.bounds else return :all
  var fan = Fan {
    lane: seen.open else return :all,
    has_left_edge: not seen.blockers.any(blocker => blocker.hides_left_edge),
    has_right_edge: not seen.blockers.any(blocker => blocker.hides_right_edge),
  }

  target = position.target().center
  var is_cut = false
  for side in Cushion.all {
    cast = cushion.cast(position.cue, target, side, area, position.layout.diameter) else continue
    if fan.cut(cast) { is_cut = true }
  }

  if not is_cut { return :all }
  if fan.lane.left.is_left_of(fan.lane.right) { :only(fan) } else { :nothing }
}

// Returns true if the shadow reaches into the fan. It takes the edge that it starts from, even if
// that's its only shot.
fn Fan.cut(edit self, cast: Shadow) -> Bool {
  var is_cut = false
  if cast.from_left_to is some(limit) and (@has_left_edge or @lane.left.is_left_of(limit)) {
    (@lane.left, @has_left_edge, is_cut) = (limit, false, true)
  }

  if cast.from_right_to is some(limit) and (@has_right_edge or limit.is_left_of(@lane.right)) {
    (@lane.right, @has_right_edge, is_cut) = (limit, false, true)
  }

  is_cut
}
