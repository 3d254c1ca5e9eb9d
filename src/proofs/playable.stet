part of playable

// Each bound is still the target's edge, if it's said to be.
spec fn Fan.is_part_of(self, whole: Lane) -> Bool {
  @lane.left.ray().is_forward()
    and @lane.right.ray().is_forward()
    and (if @has_left_edge { @lane.left.ray() == whole.left.ray() })
    and (if @has_right_edge { @lane.right.ray() == whole.right.ray() })
}

spec fn Fan.loses_left_to(self, cast: Shadow) -> Bool {
  cast.from_left_to is some(limit) and (@has_left_edge or @lane.left.ray().is_left_of(limit.ray()))
}

spec fn Fan.loses_right_to(self, cast: Shadow) -> Bool {
  cast.from_right_to is some(limit)
    and (@has_right_edge or limit.ray().is_left_of(@lane.right.ray()))
}

spec fn Fan.is_cut_from(self, before: Fan, cast: Shadow) -> Bool {
  (if cast.from_left_to is some(limit) and before.loses_left_to(cast) {
    @lane.left.ray() == limit.ray() and not @has_left_edge
  } else {
    @lane.left.ray() == before.lane.left.ray() and @has_left_edge == before.has_left_edge
  })
    and (if cast.from_right_to is some(limit) and before.loses_right_to(cast) {
      @lane.right.ray() == limit.ray() and not @has_right_edge
    } else {
      @lane.right.ray() == before.lane.right.ray() and @has_right_edge == before.has_right_edge
    })
}

proof fn cut_is_exact(before: Fan, after: Fan, cast: Shadow, whole: Lane, setup: Setup) {
  require whole.is_whole(setup), cast.is_forward(), cast.has_shots(setup)
  require before.is_part_of(whole), after.is_cut_from(before, cast)
  claim after.is_part_of(whole)
  claim every aim: Aim {
    after.admits(aim) == (before.admits(aim) and not cast.covers(aim))
  } by {
    if aim.is_forward() {
      view.shadow_starts_inside(aim, cast, whole, setup)
      if cast.from_left_to is some(limit) {
        ray.order_agrees(aim, before.lane.left.ray(), limit.ray())
      }
    }
  }
}

proof fn cut_takes_a_shot(fan: Fan, cast: Shadow, whole: Lane, setup: Setup) {
  spec (left, right) = (fan.lane.left.ray(), fan.lane.right.ray())

  require whole.is_whole(setup), cast.is_forward(), cast.has_shots(setup)
  require fan.is_part_of(whole), left.is_left_of(right)
  require fan.loses_left_to(cast) or fan.loses_right_to(cast)

  claim any aim: Aim { fan.admits(aim) and cast.covers(aim) }

  if cast.from_left_to is some(limit) and fan.loses_left_to(cast) {
    if left.is_left_of(limit.ray()) {
      spec aim =
        ray.aim_between(left, if limit.ray().is_left_of(right) { limit.ray() } else { right })
      ray.order_agrees(aim, limit.ray(), right)
    } else {
      // The shadow's only shot is the one along the edge.
      prove every aim: Aim {
        if setup.is_on_target(aim) and aim.versus(limit.ray()) >= 0 {
          fan.admits(aim) and cast.covers(aim)
        }
      } by {
        ray.order_agrees(aim, left, limit.ray())
      }
    }
  } else if cast.from_right_to is some(limit) {
    if limit.ray().is_left_of(right) {
      spec aim =
        ray.aim_between(if left.is_left_of(limit.ray()) { limit.ray() } else { left }, right)
      ray.order_agrees(aim, left, limit.ray())
    } else {
      prove every aim: Aim {
        if setup.is_on_target(aim) and aim.versus(limit.ray()) <= 0 {
          fan.admits(aim) and cast.covers(aim)
        }
      } by {
        ray.order_agrees(aim, limit.ray(), right)
      }
    }
  }
}

proof fn empty_fan_admits_nothing(fan: Fan, whole: Lane, setup: Setup) {
  spec (left, right) = (fan.lane.left.ray(), fan.lane.right.ray())

  require whole.is_whole(setup), fan.is_part_of(whole)

  claim left.is_left_of(right) == any aim: Aim { fan.admits(aim) }

  if left.is_left_of(right) {
    prove fan.admits(ray.aim_between(left, right))
  } else {
    prove every aim: Aim { not fan.admits(aim) } by {
      if aim.is_forward() { ray.order_agrees(aim, left, right) }
    }
  }
}

// The shot is open, and none of these cushions stops it.
spec fn gets_past(
  aim: Aim,
  position: Position,
  target: Ball,
  area: Table,
  sides: [Cushion],
) -> Bool {
  opaque
  view.is_open(aim, position, target) and every side in sides {
    not view.setup_of(position, target).is_stopped_by_cushion(aim, side, area)
  }
}

proof fn one_more_cushion(
  position: Position,
  target: Ball,
  area: Table,
  sides: [Cushion],
  at: Int,
) {
  require 0 <= at < sides.size
  claim every aim: Aim {
    gets_past(aim, position, target, area, sides[..at + 1])
      == (gets_past(aim, position, target, area, sides[..at])
        and not view.setup_of(position, target).is_stopped_by_cushion(aim, sides[at], area))
  }
}

proof fn playable_shots_get_past_all(
  position: Position,
  target: Ball,
  area: Table,
  sides: [Cushion],
) {
  require position.layout.bounds == area, every side: Cushion { sides.has(side) }
  claim every aim: Aim {
    gets_past(aim, position, target, area, sides) == is_playable(aim, position, target)
  }
}
