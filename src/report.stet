// Writes all that the command prints. The numbers here are rounded, but the verdicts were settled
// exactly.
import ./direction { Direction }
import ./layout { Layout, Millimeters, Position }
import ./layout_file { Target }
import ./playable
import ./practice_list { PracticeList }
import ./ruling
import ./share { Share }
import ./sketch
import ./view { Access, Blocker, Lane, View }

table headline(access: Access) -> Str {
  :full    => "full access, not snookered"
  :partial => "partial access, snookered"
  :hidden  => "no access, fully snookered"
}

table difficulty(access: Access) -> Str {
  :full    => "Easy (full access)"
  :partial => "Medium (partial access)"
  :hidden  => "Hard (no access)"
}

// The parts of the report that `--any` changes. The rest is the same with it or without.
data Wording { verdict: Text, extra_key: Text, names_ball_at_spots: Bool }

// `ranked` has a view of each ball on, with the most open first.
pub fn of(target: Target, position: Position, ranked: [View], list: PracticeList) -> Text {
  proved require ranked.size > 0 and every seen in ranked { seen.is_true_of(position) }
  proved require list.is_sound(position)

  wording = match target {
    :ball(_) => Wording {
      verdict: verdict(position, ranked[0]),
      extra_key: "",
      names_ball_at_spots: false,
    }
    :any_of(words) => Wording {
      verdict: verdict_on_any(words, position, ranked),
      extra_key: sketch.key_to_balls_on,
      names_ball_at_spots: true,
    }
  }

  var text = "{wording.verdict}\n{sketch.draw(position, ranked[0])}{wording.extra_key}"
  if list.search.count > 0 { text.add("\n{practice_lines(list, position, wording)}") }
  text
}

fn verdict(position: Position, seen: View) -> Text {
  proved require seen.is_true_of(position)

  "{seen.target.name}: {headline(seen.access())}\n\n{details(position, seen)}"
}

// `words` is TARGET as it was typed.
fn verdict_on_any(words: Str, position: Position, ranked: [View]) -> Text {
  proved require ranked.size > 0 and every seen in ranked { seen.is_true_of(position) }

  most_open = ranked[0]
  var text = "any {words}: {headline(most_open.access())}\n\nBalls on:\n"
  for seen in ranked {
    text.add("  {seen.target.name}: {summary(position, seen)}")
    screens = ruling.screens(position, seen.target).map(ball => ball.name)
    if not screens.is_empty() { text.add(", screened by {screens.join(", ")}") }
    text.add("\n")
  }

  text.add("\nMost open:   {most_open.target.name}\n{details(position, most_open)}")
  text
}

fn details(position: Position, seen: View) -> Text {
  proved require seen.is_true_of(position)

  lane = seen.open.map(open => describe_lane(open, share.of_open_shots(seen))) else "none"
  var text = """
    Left edge:   {describe_edge(seen.blockers.filter(blocker => blocker.hides_left_edge))}
    Right edge:  {describe_edge(seen.blockers.filter(blocker => blocker.hides_right_edge))}
    Blockers:    {if seen.blockers.is_empty() { "none" } else { names(seen.blockers) }}
    Open lane:   {lane}

    """
  if describe_playable(position, seen) is some(shots) {
    text.add("Playable:    {shots}, because of a cushion\n")
  }

  text.add("Table:       {describe_table(position.layout)}\n")
  text
}

fn practice_lines(list: PracticeList, position: Position, wording: Wording) -> Text {
  proved require list.is_sound(position)

  var text = "Practice positions within {list.search.within} mm, on a {list.search.step} mm grid"
  if list.rounded_to is some(unit) { text.add(", rounded to {unit} mm") }
  text.add(":\n")

  // A spot's line is about the position with the cue ball there.
  var moved = copy position
  for drill in list.drills {
    text.add("  {difficulty(drill.access)}\n")
    if drill.spots.is_empty() { text.add("    none found\n") }
    for spot in drill.spots {
      line = "cue {spot.center.x} {spot.center.y}"
      distance = F64(spot.center.distance_squared(position.cue)).sqrt().to_fixed(0)
      text.add("    {line.pad_end(14)} {distance.pad_start(4)} mm away, ")
      if wording.names_ball_at_spots { text.add("{spot.seen.target.name} ") }
      moved.move_cue(spot.center)
      text.add("{summary(moved, spot.seen)}\n")
    }
  }

  text
}

// The shares and the blockers, for a line of a list.
fn summary(position: Position, seen: View) -> Text {
  proved require seen.is_true_of(position)

  var text = "{share.of_open_shots(seen)} open"
  match playable.of(position, seen) {
    :all => {}
    :only(fan) => text.add(", {share.of_part(fan.lane, seen.whole)} playable")
    :nothing => text.add(", {Share.nothing} playable")
  }

  if not seen.blockers.is_empty() { text.add(", blocked by {names(seen.blockers)}") }
  text
}

fn names(blockers: [Blocker]) -> Text { blockers.map(blocker => blocker.ball.name).join(", ") }

fn describe_edge(blockers: [Blocker]) -> Text {
  if blockers.is_empty() { "open" } else { "blocked by {names(blockers)}" }
}

fn describe_table(objects: Layout) -> Text {
  area = objects.bounds.map(bounds => "{bounds.length} by {bounds.width} mm") else "none given"
  "{area}, with {Millimeters.units(objects.diameter).text().without_trailing_zeros()} mm balls"
}

// Returns none if every open shot is playable.
fn describe_playable(position: Position, seen: View) -> Text? {
  proved require seen.is_true_of(position)

  match playable.of(position, seen) {
    :all => none
    :only(fan) => describe_lane(fan.lane, share.of_part(fan.lane, seen.whole))
    :nothing => "none"
  }
}

fn describe_lane(lane: Lane, part: Share) -> Text {
  "{describe_aim(lane.left)} to {describe_aim(lane.right)}, {part} of the target"
}

fn describe_aim(aim: Direction) -> Text {
  degrees = aim.degrees().abs().to_fixed(3)
  match aim.side() {
    0 => "center"
    1 => "{degrees}° left"
    else => "{degrees}° right"
  }
}
