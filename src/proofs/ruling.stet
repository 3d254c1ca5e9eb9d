part of ruling

proof fn order_is_ignored(a: [View], b: [View], position: Position) {
  require is_permutation(b, a), are_views_of(a, position)
  claim are_views_of(b, position)
}

spec fn ease(access: Access) -> Int {
  match access {
    :hidden => 0
    :partial => 1
    :full => 2
  }
}

proof fn first_has_best_access(views: [View], position: Position) {
  require are_views_of(views, position)
  require every seen in views { ease(seen.access()) <= ease(views[0].access()) }
  claim views[0].access() == true_access(position)
  claim (views[0].access() == :full)
    == any target in position.targets { view.has_both_edges_open(position, target) }
}
