// Judges each ball on as if the other balls on were off the table, and ranks them.
part proofs/ruling

import ./layout { Ball, Position }
import ./shadow
import ./share
import ./shot { Heading, Shot }
import ./view { Access, View }

// The shot touches the target before it touches any ball that isn't on.
pub spec fn hits_first(heading: Heading, position: Position, target: Ball) -> Bool {
  opaque
  played = Shot {
    cue: position.cue,
    x: heading.x,
    y: heading.y,
    diameter: position.layout.diameter,
  }

  played.touches(target.center) and every ball in position.layout.balls {
    if position.is_other(ball) { not played.is_stopped(target.center, ball.center) }
  }
}

pub spec fn hits_ball_on_first(heading: Heading, position: Position) -> Bool {
  any target in position.targets { hits_first(heading, position, target) }
}

// The shot is in the open lane of one of the views.
pub spec fn is_in_some_lane(heading: Heading, views: [View], position: Position) -> Bool {
  opaque
  any seen in views {
    seen.calls_open(view.setup_of(position, seen.target).aim_of(heading))
  }
}

// The best access that the shots give to any ball on.
pub spec fn true_access(position: Position) -> Access {
  opaque
  if any target in position.targets { view.true_access(position, target) == :full } { return :full }
  if every target in position.targets { view.true_access(position, target) == :hidden } {
    return :hidden
  }

  :partial
}

// The view's lane, blockers and access are those that the shots at its ball give.
pub spec fn is_judged(seen: View, position: Position) -> Bool {
  seen.is_true_of(position)
    and position.targets.has(seen.target)
    and view.are_blockers_of(seen.blockers, position, seen.target)
    and seen.access() == view.true_access(position, seen.target)
    and (seen.access() == :full) == view.has_both_edges_open(position, seen.target)
}

// There's one view for each ball on.
pub spec fn are_views_of(views: [View], position: Position) -> Bool {
  views.size == position.targets.size
    and (every seen in views { is_judged(seen, position) })
    and every target in position.targets {
      any seen in views { seen.target == target }
    }
}

// The larger open share as it's shown, then the nearer ball, and then the earlier one in the file.
pub spec fn ranks_before(a: View, b: View, position: Position) -> Bool {
  (share_a, share_b) = (share.of_open_shots(a).level(), share.of_open_shots(b).level())
  to_a = position.cue.distance_squared(a.target.center)
  to_b = position.cue.distance_squared(b.target.center)
  if share_a != share_b { return share_a > share_b }
  if to_a != to_b { to_a < to_b } else { appears_before(position.targets, a.target, b.target) }
}

// A view of each ball on, with the most open first.
pub fn ranked(position: Position) -> List<View> {
  claim are_views_of(result, position)
  claim every seen in result { seen == view.of(position, seen.target) }

  // They're in rank order.
  claim every j in 0..result.size {
    every i in 0..j { ranks_before(result[i], result[j], position) }
  }

  // The first ball's access is the player's, however the shares are rounded.
  claim result[0].access() == true_access(position)

  // Rules 1 and 4: a shot is in some ball's open lane exactly when it touches a ball on first, and
  // the player is fully snookered exactly when no shot does.
  claim every heading: Heading {
    is_in_some_lane(heading, result, position) == hits_ball_on_first(heading, position)
  } by {
    lanes_are_exact(heading, result, position)
  }

  claim (result[0].access() == :hidden)
      == every heading: Heading { not hits_ball_on_first(heading, position) } by {
    no_access_means_no_shot(position)
  }

  // Rules 3 and 4: a ball on is never a blocker, and the player isn't snookered exactly when some
  // ball on has both edges clear.
  claim every seen in result {
    every named in seen.blockers { not position.targets.has(named.ball) }
  }

  claim (result[0].access() == :full)
    == any target in position.targets { view.has_both_edges_open(position, target) }

  var views = List<View>()
  for at, target in position.targets {
    invariant views.size == at and every i, seen in views {
      seen.target == position.targets[i] and is_judged(seen, position)
    }

    invariant every seen in views { seen == view.of(position, seen.target) }

    views.push(view.of(position, target))
  }

  // The sort is stable, so a tie keeps the file's order.
  spec unsorted = views
  views.sort_by(seen => {
    (-share.of_open_shots(seen).level(), position.cue.distance_squared(seen.target.center))
  })

  proof order_is_ignored(unsorted, views, position)
  proof first_has_best_access(views, position)
  views
}

// Its access is the player's.
pub fn most_open(position: Position) -> View {
  claim result.is_true_of(position)
  claim result.access() == true_access(position)
  claim if ranked(position) returns in_order { result == in_order[0] }

  // A search may ask this millions of times, so a single ball on skips the list.
  if position.targets is [only] { return view.of(position, only) }
  var views = ranked(position)
  views.swap_remove(0)
}

// The other balls on that would be blockers if this one were the only target, nearest first.
pub fn screens(position: Position, target: Ball) -> List<Ball> {
  spec setup = view.setup_of(position, target)
  proved require position.targets.has(target)
  claim every ball: Ball {
    result.has(ball)
      == (position.targets.has(ball) and ball != target and setup.is_blocked_by(ball.center))
  }

  claim every i in 1..result.size {
    position.cue.distance_squared(result[i - 1].center)
      <= position.cue.distance_squared(result[i].center)
  }

  diameter = position.layout.diameter
  position.targets
    .filter(ball => {
      ball != target and shadow.cast(position.cue, target.center, ball.center, diameter) is not none
    })
    .sorted_by(ball => position.cue.distance_squared(ball.center))
}
