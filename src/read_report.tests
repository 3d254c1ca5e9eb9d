// Reads the report's words and numbers as a coach would, and checks them against the referee.
import ./read_numbers { number, whole }
import ./referee { Disk, Scene, Span, blur }

pub fn check_verdict(scene: Scene, headline: Str, verdict: Str) {
  expect headline.starts_with("red: {access(scene)} access, ")
  check_details(scene, verdict)
}

// For `red --any`. Returns the reds in the order that they're listed.
pub fn check_ruling(scene: Scene, headline: Str, list: Str, verdict: Str) -> List<Disk> {
  expect headline.starts_with("any red: {best_access(scene)} access, ")
  expect list.starts_with("Balls on:\n")

  var shown = List<(Disk, F64)>()
  for line in list.lines()[1..] {
    red = red_named(scene, after(line, "  ").cut(':').0)
    (summary, screens) = after(line, ": ").cut_text(", screened by ")
    check_summary(scene.alone(red), summary)
    expect (screens is none) == scene.screens(red).is_empty()
    if screens is some(listed) { expect listed == names(scene.screens(red)) }
    shown.push((red, percent_of(summary.cut_text(" open").0)))
  }

  ranked = shown.map(((red, _)) => red)
  expect ranked == scene.reds().sorted_by(red => {
    (_, percent) = shown.first_where(row => row.0 == red) else panic("a red isn't listed")
    (-percent, red.distance_squared(scene.cue))
  })

  expect verdict.starts_with("Most open:   {ranked[0].name}\n")
  check_details(scene.alone(ranked[0]), after(verdict, "\n"))
  ranked
}

fn check_details(scene: Scene, verdict: Str) {
  [left_edge, right_edge, blockers, lane, .., used] =
    verdict.lines() else panic("a verdict has five lines")
  expect left_edge == "Left edge:   {edge_words(scene.blockers([1.0]))}"
  expect right_edge == "Right edge:  {edge_words(scene.blockers([-1.0]))}"
  expect blockers
    == "Blockers:    {if access(scene) == "full" { "none" } else { names(scene.blockers()) }}"
  check_lane(scene, after(lane, "Open lane:   "), open_shots(scene), aim => scene.is_open(aim))
  expect verdict.lines().size == if scene.loses_a_shot() { 6 } else { 5 }
  if scene.loses_a_shot() {
    playable = before(after(verdict.lines()[4], "Playable:    "), ", because of a cushion")
    check_lane(scene, playable, playable_shots(scene), aim => scene.is_playable(aim))
  }

  check_table(scene, after(used, "Table:       "))
}

fn check_table(scene: Scene, text: Str) {
  area = scene.bounds.map(((length, width)) => "{length} by {width} mm") else "none given"

  // A float prints with as few digits as it can.
  expect text == "{area}, with {scene.reach()} mm balls"
}

// Each line has to be true of the cue ball at the place that it gives. Returns those places, each
// with the name of its difficulty.
pub fn check_practice(scene: Scene, list: Str, is_any: Bool = false) -> List<(Disk, Text)> {
  var heading = "", spots = List<(Disk, Text)>()
  for line in list.lines()[1..] {
    ["cue", x, y, distance, ..] = line.words().list() else {
      if line != "    none found" { heading = line }
      continue
    }

    moved = Scene { ..scene, cue: Disk { name: "cue", x: whole(x), y: whole(y) } }
    expect (number(distance) - F64(moved.cue.distance_squared(scene.cue)).sqrt()).abs() <= 0.5
    summary = after(line, " mm away, ")
    if is_any {
      expect heading.ends_with(" ({best_access(moved)} access)")
      check_summary(moved.alone(red_named(moved, summary.cut(' ').0)), after(summary, " "))
    } else {
      expect heading.ends_with(" ({access(moved)} access)")
      check_summary(moved, summary)
    }

    spots.push((moved.cue, heading.trim().cut(' ').0.lower_ascii()))
  }

  spots
}

// The shares and the blockers of a line in a list.
fn check_summary(scene: Scene, text: Str) {
  (shares, blockers) = text.cut_text(", blocked by ")
  (open, playable) = shares.cut_text(", ")
  check_share(scene, before(open, " open"), open_shots(scene))
  expect (playable is not none) == scene.loses_a_shot()
  if playable is some(share) {
    check_share(scene, before(share, " playable"), playable_shots(scene))
  }

  expect (blockers is none) == (access(scene) == "full")
  if blockers is some(listed) { expect listed == names(scene.blockers()) }
}

// Some of the shots at the target, or every one.
data Shots { lane: Span?, are_all: Bool }

fn open_shots(scene: Scene) -> Shots {
  Shots { lane: scene.lane(), are_all: scene.blockers().is_empty() }
}

// These are only given if a shot is lost.
fn playable_shots(scene: Scene) -> Shots { Shots { lane: scene.playable_lane(), are_all: false } }

fn check_lane(scene: Scene, text: Str, shots: Shots, is_good: fn((Int, Int)) -> Bool) {
  lane = shots.lane else {
    expect text == "none"
    return
  }

  (left, right) = (degrees(text.cut_text(" to ").0), degrees(after(text, " to ").cut(',').0))
  expect (left - lane.left).abs() <= 0.0005 + blur and (right - lane.right).abs() <= 0.0005 + blur
  check_share(scene, after(text, ", ").trim_suffix(" of the target"), shots)

  // A player who trusts the printed angles isn't misled, once clear of their last digit.
  expect not is_good(scene.aim(left + 0.001)) and not is_good(scene.aim(right - 0.001))
  if left - right > 0.002 {
    for step in 0..=8 {
      expect is_good(scene.aim(right + 0.001 + (left - right - 0.002) * F64(step) / 8.0))
    }
  }
}

fn check_share(scene: Scene, text: Str, shots: Shots) {
  expect (text == "100%") == shots.are_all and (text == "0%") == (shots.lane is none)
  lane = shots.lane else return
  if shots.are_all { return }

  percent = 50.0 * (lane.left - lane.right) / scene.edge_degrees()
  slack = 100.0 * blur / scene.edge_degrees()
  match text {
    "under 1%" => expect percent < 1.0 + slack
    "over 99%" => expect percent > 99.0 - slack
    else => {
      expect 1.0 - slack <= percent <= 99.0 + slack
      expect (F64(whole(text.trim_suffix("%"))) - percent).abs() <= 0.5 + slack
    }
  }
}

fn access(scene: Scene) -> Str {
  if scene.blockers().is_empty() { "full" } else if scene.lane() is none { "no" } else { "partial" }
}

fn best_access(scene: Scene) -> Text {
  found = scene.reds().map(red => Text(access(scene.alone(red))))
  if found.has("full") { "full" } else if found.has("partial") { "partial" } else { "no" }
}

fn red_named(scene: Scene, name: Str) -> Disk {
  scene.reds().first_where(red => red.name == name) else panic("that isn't a ball on")
}

fn percent_of(share: Str) -> F64 {
  match share {
    "under 1%" => 0.5
    "over 99%" => 99.5
    else => number(before(share, "%"))
  }
}

// Reads "1.250° left" as 1.25, and "1.250° right" as -1.25.
fn degrees(text: Str) -> F64 {
  if text == "center" { return 0.0 }
  if text.strip_suffix("° left") is some(size) { return number(size) }
  -number(text.strip_suffix("° right") else panic("an angle has a side"))
}

fn edge_words(balls: [Disk]) -> Text {
  if balls.is_empty() { "open" } else { "blocked by {names(balls)}" }
}

fn names(balls: [Disk]) -> Text { balls.map(ball => ball.name).join(", ") }
fn after(text: Str, start: Str) -> Str { text.cut_text(start).1 else panic("a line is cut short") }
fn before(text: Str, end: Str) -> Str { text.strip_suffix(end) else panic("a line is cut short") }
