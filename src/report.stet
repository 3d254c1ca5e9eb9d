// Puts a view into words. The numbers here are rounded, but the verdicts were settled exactly.
import ./direction { Direction }
import ./layout { Layout, Millimeters, Point, Position }
import ./practice { Drill, Search }
import ./view { Access, Blocker, Lane, View }

table headline(access: Access) -> Str {
  :full    => "full access, not snookered"
  :partial => "partial access, snookered"
  :hidden  => "no access, fully snookered"
}

table difficulty(access: Access) -> Str {
  :full    => "Easy (full access)"
  :partial => "Medium (partial access)"
  :hidden  => "Hard (no access)"
}

pub fn verdict(position: Position, seen: View) -> Text {
  lane = if seen.open is some(open) { describe_lane(open, seen) } else { "none" }
  """
    {position.target().name}: {headline(seen.access())}

    Left edge:   {describe_edge(seen.blockers.filter(blocker => blocker.hides_left_edge))}
    Right edge:  {describe_edge(seen.blockers.filter(blocker => blocker.hides_right_edge))}
    Blockers:    {if seen.blockers.is_empty() { "none" } else { names(seen.blockers) }}
    Open lane:   {lane}
    Table:       {describe_table(position.layout)}

    """
}

pub fn practice_list(drills: [Drill], cue: Point, search: Search) -> Text {
  var text = "Practice positions within {search.within} mm, on a {search.step} mm grid:\n"
  for drill in drills {
    text.add("  {difficulty(drill.access)}\n")
    if drill.spots.is_empty() { text.add("    none found\n") }
    for spot in drill.spots {
      line = "cue {spot.center.x} {spot.center.y}"
      distance = F64(spot.center.distance_squared(cue)).sqrt().to_fixed(0)
      text.add(
        "    {line.pad_end(14)} {distance.pad_start(4)} mm away, {open_share(spot.seen)} open"
      )
      if not spot.seen.blockers.is_empty() { text.add(", blocked by {names(spot.seen.blockers)}") }
      text.add("\n")
    }
  }

  text
}

// How much of the angle between the target's edges is open. Rounding never makes partial access
// look like full access or none.
fn open_share(seen: View) -> Text {
  lane = seen.open else return "0%"
  if seen.blockers.is_empty() { return "100%" }
  percent = 100.0 * width(lane) / width(seen.whole)
  if percent < 1.0 {
    "under 1%"
  } else if percent > 99.0 {
    "over 99%"
  } else {
    "{percent.round()}%"
  }
}

fn width(lane: Lane) -> F64 { lane.left.degrees() - lane.right.degrees() }
fn names(blockers: [Blocker]) -> Text { blockers.map(blocker => blocker.ball.name).join(", ") }

fn describe_edge(blockers: [Blocker]) -> Text {
  if blockers.is_empty() { "open" } else { "blocked by {names(blockers)}" }
}

fn describe_table(objects: Layout) -> Text {
  area = objects.bounds.map(bounds => "{bounds.length} by {bounds.width} mm") else "none given"
  "{area}, with {Millimeters.units(objects.diameter).text().without_trailing_zeros()} mm balls"
}

fn describe_lane(lane: Lane, seen: View) -> Text {
  "{describe_aim(lane.left)} to {describe_aim(lane.right)}, {open_share(seen)} of the target"
}

fn describe_aim(aim: Direction) -> Text {
  degrees = aim.degrees().abs().to_fixed(3)
  match aim.side() {
    0 => "center"
    1 => "{degrees}° left"
    else => "{degrees}° right"
  }
}
