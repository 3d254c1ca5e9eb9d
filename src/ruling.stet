// Judges each ball on as if the other balls on were off the table, and ranks them.
import ./layout { Ball, Position }
import ./shadow
import ./share
import ./view { Access, View }

// The best access that the shots give to any ball on.
pub spec fn true_access(position: Position) -> Access {
  opaque
  if any target in position.targets { view.true_access(position, target) == :full } { return :full }
  if every target in position.targets { view.true_access(position, target) == :hidden } {
    return :hidden
  }

  :partial
}

// A view of each ball on: the largest open share first, then the nearest, and then in the file's
// order, since the sort is stable.
pub fn ranked(position: Position) -> List<View> {
  var views = position.targets.map(target => view.of(position, target))
  views.sort_by(seen => {
    (-share.of_open_shots(seen).level(), position.cue.distance_squared(seen.target.center))
  })

  views
}

// Its access is the player's.
pub fn most_open(position: Position) -> View {
  claim result.is_true_of(position)
  claim result.access() == true_access(position)

  // A search may ask this millions of times, so a single ball on skips the list.
  if position.targets is [only] { return view.of(position, only) }
  var views = ranked(position)
  views.swap_remove(0)
}

// The other balls on that would be blockers if this one were the only target, nearest first.
pub fn screens(position: Position, target: Ball) -> List<Ball> {
  diameter = position.layout.diameter
  position.targets
    .filter(ball => {
      ball != target and shadow.cast(position.cue, target.center, ball.center, diameter) is not none
    })
    .sorted_by(ball => position.cue.distance_squared(ball.center))
}
