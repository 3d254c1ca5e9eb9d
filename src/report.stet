// Puts a view into words. The numbers here are rounded, but the verdicts were settled exactly.
import ./direction { Direction }
import ./layout { Layout, Millimeters, Position }
import ./playable
import ./practice { Drill, Search, Spot }
import ./share { Share }
import ./view { Access, Blocker, Lane, View }

table headline(access: Access) -> Str {
  :full    => "full access, not snookered"
  :partial => "partial access, snookered"
  :hidden  => "no access, fully snookered"
}

table difficulty(access: Access) -> Str {
  :full    => "Easy (full access)"
  :partial => "Medium (partial access)"
  :hidden  => "Hard (no access)"
}

pub fn verdict(position: Position, seen: View) -> Text {
  proved require seen.is_true_of(position)

  lane = seen.open.map(open => describe_lane(open, share.of_open_shots(seen))) else "none"
  var text = """
    {seen.target.name}: {headline(seen.access())}

    Left edge:   {describe_edge(seen.blockers.filter(blocker => blocker.hides_left_edge))}
    Right edge:  {describe_edge(seen.blockers.filter(blocker => blocker.hides_right_edge))}
    Blockers:    {if seen.blockers.is_empty() { "none" } else { names(seen.blockers) }}
    Open lane:   {lane}

    """
  if describe_playable(position, seen) is some(shots) {
    text.add("Playable:    {shots}, because of a cushion\n")
  }

  text.add("Table:       {describe_table(position.layout)}\n")
  text
}

pub fn practice_list(drills: [Drill], position: Position, search: Search) -> Text {
  proved require every drill in drills { practice.is_sound(drill, position, search.within) }

  var text = "Practice positions within {search.within} mm, on a {search.step} mm grid:\n"
  for drill in drills {
    text.add("  {difficulty(drill.access)}\n")
    if drill.spots.is_empty() { text.add("    none found\n") }
    for spot in drill.spots {
      line = "cue {spot.center.x} {spot.center.y}"
      distance = F64(spot.center.distance_squared(position.cue)).sqrt().to_fixed(0)
      text.add(
        "    {line.pad_end(14)} {distance.pad_start(4)} mm away, {share.of_open_shots(spot.seen)} open"
      )
      if playable_share(spot, position) is some(shots) { text.add(", {shots} playable") }
      if not spot.seen.blockers.is_empty() { text.add(", blocked by {names(spot.seen.blockers)}") }
      text.add("\n")
    }
  }

  text
}

// Returns none if every open shot is playable.
fn playable_share(spot: Spot, position: Position) -> Share? {
  proved require position.with_cue_at(spot.center) is some(there) and spot.seen.is_true_of(there)

  moved = position.with_cue_at(spot.center) else panic("a spot has room for the cue ball")
  match playable.of(moved, spot.seen) {
    :all => none
    :only(fan) => share.of_part(fan.lane, spot.seen.whole)
    :nothing => :nothing
  }
}

fn names(blockers: [Blocker]) -> Text { blockers.map(blocker => blocker.ball.name).join(", ") }

fn describe_edge(blockers: [Blocker]) -> Text {
  if blockers.is_empty() { "open" } else { "blocked by {names(blockers)}" }
}

fn describe_table(objects: Layout) -> Text {
  area = objects.bounds.map(bounds => "{bounds.length} by {bounds.width} mm") else "none given"
  "{area}, with {Millimeters.units(objects.diameter).text().without_trailing_zeros()} mm balls"
}

// Returns none if every open shot is playable.
fn describe_playable(position: Position, seen: View) -> Text? {
  proved require seen.is_true_of(position)

  match playable.of(position, seen) {
    :all => none
    :only(fan) => describe_lane(fan.lane, share.of_part(fan.lane, seen.whole))
    :nothing => "none"
  }
}

fn describe_lane(lane: Lane, part: Share) -> Text {
  "{describe_aim(lane.left)} to {describe_aim(lane.right)}, {part} of the target"
}

fn describe_aim(aim: Direction) -> Text {
  degrees = aim.degrees().abs().to_fixed(3)
  match aim.side() {
    0 => "center"
    1 => "{degrees}° left"
    else => "{degrees}° right"
  }
}
