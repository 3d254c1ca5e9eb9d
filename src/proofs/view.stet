part of view

spec fn gets_past(aim: Aim, setup: Setup, balls: [Ball]) -> Bool {
  opaque
  setup.is_on_target(aim) and every ball in balls { not setup.is_stopped(aim, ball.center) }
}

pub spec fn Lane.is_whole(self, setup: Setup) -> Bool {
  opaque
  shadow.are_edges(@left.ray(), @right.ray(), setup)
}

spec fn is_left_shut(blockers: [Blocker]) -> Bool {
  blockers.any(each_one => each_one.hides_left_edge)
}

spec fn is_right_shut(blockers: [Blocker]) -> Bool {
  blockers.any(each_one => each_one.hides_right_edge)
}

// Each bound is still the target's edge, until a blocker hides that.
pub spec fn Lane.is_part_of(self, whole: Lane, blockers: [Blocker]) -> Bool {
  @left.ray().is_forward()
    and @right.ray().is_forward()
    and (is_left_shut(blockers) or @left.ray() == whole.left.ray())
    and (is_right_shut(blockers) or @right.ray() == whole.right.ray())
}

// All that `shadow.cast` claims of its result.
spec fn is_shadow_of(cast: Shadow, setup: Setup, ball: Point) -> Bool {
  opaque
  cast.is_forward() and cast.has_shots(setup) and every aim: Aim {
    if setup.is_on_target(aim) { setup.is_stopped(aim, ball) == cast.covers(aim) }
  }
}

spec fn Lane.is_narrowed_from(self, before: Lane, cast: Shadow) -> Bool {
  (left, right) = (before.left.ray(), before.right.ray())
  @left.ray()
      == (if cast.from_left_to is some(limit) and left.is_left_of(limit.ray()) {
        limit.ray()
      } else {
        left
      })
    and @right.ray()
      == (if cast.from_right_to is some(limit) and limit.ray().is_left_of(right) {
        limit.ray()
      } else {
        right
      })
}

spec fn Blocker.has_edges_of(self, cast: Shadow, whole: Lane) -> Bool {
  spans_from_left =
    cast.from_left_to is some(limit) and not limit.ray().is_left_of(whole.right.ray())
  spans_from_right =
    cast.from_right_to is some(limit) and not whole.left.ray().is_left_of(limit.ray())
  @hides_left_edge == (cast.from_left_to is not none or spans_from_right)
    and @hides_right_edge == (cast.from_right_to is not none or spans_from_left)
}

proof fn one_more_ball(setup: Setup, balls: [Ball], at: Int) {
  require 0 <= at < balls.size
  claim every aim: Aim {
    gets_past(aim, setup, balls[..at + 1])
      == (gets_past(aim, setup, balls[..at]) and not setup.is_stopped(aim, balls[at].center))
  }
}

proof fn open_shots_get_past_all(others: [Ball], position: Position, target: Ball) {
  require every ball: Ball { others.has(ball) == position.is_other(ball) }
  claim every aim: Aim {
    gets_past(aim, setup_of(position, target), others) == is_open(aim, position, target)
  } by {
    // Without this, the search is slow.
    unfold gets_past(aim, setup_of(position, target), others)
  }
}

// A shadow that has a shot in it can't end beyond the edge that it starts from.
pub proof fn shadow_starts_inside(aim: Aim, cast: Shadow, whole: Lane, setup: Setup) {
  require whole.is_whole(setup), cast.is_forward(), cast.has_shots(setup), aim.is_forward()
  claim if cast.from_left_to is some(limit) and aim.versus(whole.left.ray()) >= 0 {
    aim.versus(limit.ray()) >= 0
  }

  claim if cast.from_right_to is some(limit) and aim.versus(whole.right.ray()) <= 0 {
    aim.versus(limit.ray()) <= 0
  }

  unfold whole.is_whole(setup)
  if cast.from_left_to is some(limit) { ray.order_agrees(aim, limit.ray(), whole.left.ray()) }

  if cast.from_right_to is some(limit) { ray.order_agrees(aim, whole.right.ray(), limit.ray()) }
}

proof fn narrowing_is_exact(
  before: Lane,
  after: Lane,
  earlier: [Blocker],
  blockers: [Blocker],
  cast: Shadow,
  whole: Lane,
  setup: Setup,
  ball: Point,
) {
  require whole.is_whole(setup), is_shadow_of(cast, setup, ball)
  require before.is_part_of(whole, earlier), after.is_narrowed_from(before, cast)
  require blockers.size == earlier.size + 1, blockers[..earlier.size] == earlier
  require blockers[earlier.size].has_edges_of(cast, whole)
  require every aim: Aim {
    if before.admits(aim, earlier) { setup.is_on_target(aim) }
  }

  claim after.is_part_of(whole, blockers)
  claim every aim: Aim {
    after.admits(aim, blockers) == (before.admits(aim, earlier) and not setup.is_stopped(aim, ball))
  }

  prove every aim: Aim {
    after.admits(aim, blockers) == (before.admits(aim, earlier) and not setup.is_stopped(aim, ball))
  } by {
    if aim.is_forward() {
      shadow_starts_inside(aim, cast, whole, setup)

      if cast.from_left_to is some(limit) { ray.order_agrees(aim, limit.ray(), whole.right.ray()) }

      if cast.from_right_to is some(limit) { ray.order_agrees(aim, whole.left.ray(), limit.ray()) }
    }
  }
}

proof fn order_is_ignored(a: [Blocker], b: [Blocker]) {
  require is_permutation(a, b)
  claim is_left_shut(a) == is_left_shut(b) and is_right_shut(a) == is_right_shut(b)
}

proof fn empty_lane_admits_nothing(open: Lane, whole: Lane, blockers: [Blocker], setup: Setup) {
  require whole.is_whole(setup), open.is_part_of(whole, blockers)
  claim open.left.ray().is_left_of(open.right.ray()) == any aim: Aim { open.admits(aim, blockers) }

  if open.left.ray().is_left_of(open.right.ray()) {
    prove open.admits(ray.aim_between(open.left.ray(), open.right.ray()), blockers)
  } else {
    prove every aim: Aim { not open.admits(aim, blockers) } by {
      if aim.is_forward() { ray.order_agrees(aim, open.left.ray(), open.right.ray()) }
    }
  }
}

spec fn are_blockers_among(blockers: [Blocker], balls: [Ball], setup: Setup) -> Bool {
  opaque
  (every named in blockers { balls.has(named.ball) and named.is_correct(setup) })
    and every ball in balls {
      if setup.is_blocked_by(ball.center) { blockers.any(named => named.ball == ball) }
    }
}

proof fn blocker_is_added(
  earlier: [Blocker],
  blockers: [Blocker],
  balls: [Ball],
  at: Int,
  setup: Setup,
) {
  require 0 <= at < balls.size, are_blockers_among(earlier, balls[..at], setup)
  require blockers.size == earlier.size + 1, blockers[..earlier.size] == earlier
  require blockers[earlier.size].ball == balls[at], blockers[earlier.size].is_correct(setup)
  claim are_blockers_among(blockers, balls[..at + 1], setup)
}

pub spec fn are_blockers_of(blockers: [Blocker], position: Position, target: Ball) -> Bool {
  setup = setup_of(position, target)
  (every named in blockers { position.is_other(named.ball) and named.is_correct(setup) })
    and every ball in position.layout.balls {
      if position.is_other(ball) and setup.is_blocked_by(ball.center) {
        blockers.any(named => named.ball == ball)
      }
    }
}

proof fn blockers_are_named(
  unsorted: [Blocker],
  blockers: [Blocker],
  others: [Ball],
  position: Position,
  target: Ball,
) {
  require are_blockers_among(unsorted, others, setup_of(position, target)),
    is_permutation(blockers, unsorted)
  require every ball: Ball { others.has(ball) == position.is_other(ball) }
  claim are_blockers_of(blockers, position, target)
}

proof fn blockers_settle_access(blockers: [Blocker], position: Position, target: Ball) {
  spec setup = setup_of(position, target)

  require are_blockers_of(blockers, position, target)

  claim blockers.is_empty() == has_both_edges_open(position, target)
  claim blockers.is_empty()
    == every aim: Aim { is_open(aim, position, target) == setup.is_on_target(aim) }
}

proof fn blocker_is_correct(named: Blocker, cast: Shadow, whole: Lane, setup: Setup) {
  spec ball = named.ball.center

  require whole.is_whole(setup), is_shadow_of(cast, setup, ball), named.has_edges_of(cast, whole)

  claim named.is_correct(setup)

  if cast.from_left_to is some(limit) {
    shadow_hides_its_own_edge(limit.ray(), setup, ball, 1)
    if cast.from_right_to is none { shadow_may_hide_far_edge(limit.ray(), whole, setup, ball, 1) }
  }

  if cast.from_right_to is some(limit) {
    shadow_hides_its_own_edge(limit.ray(), setup, ball, -1)
    if cast.from_left_to is none {
      shadow_may_hide_far_edge(limit.ray(), whole, setup, ball, -1)
    }
  }
}

// The aim is along the limit, or on this side of it.
spec fn is_outside(aim: Aim, limit: Ray, side: Int) -> Bool {
  aim.versus(limit) == 0 or aim.versus(limit) == side
}

proof fn shadow_hides_its_own_edge(limit: Ray, setup: Setup, ball: Point, side: Int) {
  require side == 1 or side == -1, limit.is_forward()
  require any aim: Aim { setup.is_on_target(aim) and is_outside(aim, limit, side) }
  require every aim: Aim {
    if setup.is_on_target(aim) {
      aim.is_forward() and if is_outside(aim, limit, side) { setup.is_stopped(aim, ball) }
    }
  }

  claim setup.is_blocked_by(ball) and setup.has_edge_hidden_by(ball, side)

  prove every aim: Aim {
    if setup.is_on_target(aim) and is_outside(aim, limit, side) {
      setup.is_stopped_from(aim, ball, side)
    }
  } by {
    prove every outer: Aim {
      if setup.is_on_target(outer) and outer.versus_aim(aim) == side {
        setup.is_stopped(outer, ball)
      }
    } by {
      ray.aims_keep_order(outer, aim, limit)
    }
  }
}

proof fn shadow_may_hide_far_edge(limit: Ray, whole: Lane, setup: Setup, ball: Point, side: Int) {
  spec (left, right) = (whole.left.ray(), whole.right.ray())
  spec stops_short = if side == 1 { limit.is_left_of(right) } else { left.is_left_of(limit) }

  require side == 1 or side == -1, limit.is_forward(), whole.is_whole(setup)
  require any aim: Aim { setup.is_on_target(aim) and is_outside(aim, limit, side) }
  require every aim: Aim {
    if setup.is_on_target(aim) { setup.is_stopped(aim, ball) == is_outside(aim, limit, side) }
  }

  claim setup.has_edge_hidden_by(ball, -side) == not stops_short

  unfold whole.is_whole(setup)
  if stops_short {
    spec clear = if side == 1 {
      ray.aim_between(limit, right)
    } else {
      ray.aim_between(left, limit)
    }

    prove every aim: Aim { not setup.is_stopped_from(aim, ball, -side) } by {
      unfold setup.is_stopped_from(aim, ball, -side)
      if setup.is_stopped(aim, ball) {
        ray.aims_keep_order(clear, aim, limit)
        prove clear.versus_aim(aim) == -side
        ray.aims_keep_order(clear, aim, if side == 1 { left } else { right })
        prove setup.is_on_target(clear)
      }
    }
  } else {
    prove every aim: Aim {
      if setup.is_on_target(aim) { setup.is_stopped(aim, ball) }
    } by {
      if side == 1 {
        ray.order_agrees(aim, limit, right)
      } else {
        ray.order_agrees(aim, left, limit)
      }
    }
  }
}
