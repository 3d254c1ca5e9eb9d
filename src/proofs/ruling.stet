part of ruling

import ../ray { Aim }

proof fn order_is_ignored(a: [View], b: [View], position: Position) {
  require is_permutation(b, a), are_views_of(a, position)
  claim are_views_of(b, position)
}

spec fn ease(access: Access) -> Int {
  match access {
    :hidden => 0
    :partial => 1
    :full => 2
  }
}

proof fn first_has_best_access(views: [View], position: Position) {
  require are_views_of(views, position)
  require every seen in views { ease(seen.access()) <= ease(views[0].access()) }
  claim views[0].access() == true_access(position)
  claim (views[0].access() == :full)
    == any target in position.targets { view.has_both_edges_open(position, target) }
}

proof fn shot_is_open_as_its_aim_is(heading: Heading, position: Position, target: Ball) {
  spec setup = view.setup_of(position, target)
  spec played = Shot {
    cue: position.cue,
    x: heading.x,
    y: heading.y,
    diameter: position.layout.diameter,
  }

  require position.targets.has(target)

  claim view.is_open(setup.aim_of(heading), position, target)
    == hits_first(heading, position, target)

  shot.aim_is_the_same_shot(setup, heading, target.center)
  prove every ball in position.layout.balls {
    setup.is_stopped(setup.aim_of(heading), ball.center)
      == played.is_stopped(target.center, ball.center)
  } by {
    shot.aim_is_the_same_shot(setup, heading, ball.center)
  }
}

proof fn lanes_are_exact(heading: Heading, views: [View], position: Position) {
  require are_views_of(views, position)
  claim is_in_some_lane(heading, views, position) == hits_ball_on_first(heading, position)

  prove every seen in views {
    seen.calls_open(view.setup_of(position, seen.target).aim_of(heading))
      == hits_first(heading, position, seen.target)
  } by {
    shot_is_open_as_its_aim_is(heading, position, seen.target)
  }
}

proof fn no_access_means_no_shot(position: Position) {
  claim (true_access(position) == :hidden)
    == every heading: Heading { not hits_ball_on_first(heading, position) }

  prove every target in position.targets {
    (view.true_access(position, target) == :hidden)
      == every heading: Heading { not hits_first(heading, position, target) }
  } by {
    hidden_ball_has_no_shot(position, target)
  }
}

proof fn hidden_ball_has_no_shot(position: Position, target: Ball) {
  spec setup = view.setup_of(position, target)

  require position.targets.has(target)

  claim (view.true_access(position, target) == :hidden)
    == every heading: Heading { not hits_first(heading, position, target) }

  prove every heading: Heading {
    view.is_open(setup.aim_of(heading), position, target) == hits_first(heading, position, target)
  } by {
    shot_is_open_as_its_aim_is(heading, position, target)
  }

  prove every aim: Aim {
    if view.is_open(aim, position, target) {
      any heading: Heading { hits_first(heading, position, target) }
    }
  } by {
    prove hits_first(Heading { x: setup.shot(aim).x, y: setup.shot(aim).y }, position, target)
  }
}
