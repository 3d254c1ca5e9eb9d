// Reads the text drawing a character at a time, and checks each one against the referee.
import ./referee { Disk, Scene, blur }

// From the cue ball, in balls' widths. The target is to the right, so the player's left is up.
data Cell { ahead: F64, left: F64, mark: Char }

// `also_on` has the balls on that aren't in the scene.
pub fn check(scene: Scene, drawing: Str, also_on: [Disk] = []) {
  (picture, close_up) = drawing.cut_text("\n\n  Close up:  left edge ")
  if close_up is some(rest) { check_bar(scene, rest.trim_suffix(" right edge")) }

  distance = place(scene, scene.target).0
  column_width = max((distance + 3.0) / 71.0, 1.0 / 6.0)
  cells = cells_of(picture, column_width)
  check_balls(scene, also_on, cells, column_width)

  lane = scene.lane()
  for cell in cells {
    if cell.mark is '=' | '.' | ' ' { check_shots(scene, lane, cell) }
  }

  expect drawing.contains("=") == (lane is not none)
}

// A column stands for an equal share of the shots, from the target's left edge to its right.
fn check_bar(scene: Scene, bar: Str) {
  edge = scene.edge_degrees()
  share = 2.0 * edge / F64(bar.size)
  best = scene.lane().map(open => (open.left + open.right) / 2.0) else 0.0
  for column, mark in bar.bytes {
    (low, high) = (edge - F64(column + 1) * share, edge - F64(column) * share)
    if mark == '=' {
      expect scene.is_open(scene.aim(best.clamp(low - blur, high + blur)))
    } else {
      expect mark == '.' and not scene.is_open(scene.aim(best.clamp(low + blur, high - blur)))
    }
  }
}

// The picture has 72 columns and up to 15 rows, and the cue ball is on the middle row.
fn cells_of(picture: Str, column_width: F64) -> List<Cell> {
  lines = picture.lines()
  top = lines.find_where(line => line.contains("C")) else panic("the cue ball is drawn")
  bottom = lines.find_last_where(line => line.contains("C")) else panic("the cue ball is drawn")
  var cells = List<Cell>()
  for row in -7..=7 {
    line = lines.get((top + bottom) / 2 - row) else ""
    for column in 0..72 {
      mark = Char(line.get(column + 2) else ' ')
      cells.push(Cell { ahead: F64(column) * column_width - 1.5, left: F64(row) / 3.0, mark })
    }
  }

  cells
}

fn check_balls(scene: Scene, also_on: [Disk], cells: [Cell], column_width: F64) {
  blockers = scene.blockers()
  ends: List<(Disk, Char)> = [(scene.cue, 'C'), (scene.target, 'T')]
  others = scene.others.map(ball => (ball, if blockers.has(ball) { Char('B') } else { Char('o') }))
  balls = (ends + also_on.map(ball => (ball, Char('t'))) + others).map(((ball, mark)) => Cell {
    ahead: place(scene, ball).0,
    left: place(scene, ball).1,
    mark,
  })

  for cell in cells {
    // A letter is on a ball of its kind.
    if cell.mark is not '=' | '.' | ' ' {
      expect balls.any(
        ball => ball.mark == cell.mark and is_near(ball, cell, max(0.5, column_width), 0.5)
      )
    }

    // The cell at a ball's center has its letter, or that of a ball that matters more.
    for ball in balls {
      if is_near(ball, cell, column_width / 2.0, 1.0 / 6.0) {
        expect rank(cell.mark) <= rank(ball.mark)
      }
    }
  }
}

// A cell stands for the shots that pass through any part of its height.
fn check_shots(scene: Scene, lane: referee.Span?, cell: Cell) {
  // How far the cue ball could still roll when it's at this cell, if it were on target.
  distance = place(scene, scene.target).0
  along = cell.ahead.hypot(cell.left)
  clearance = min(
    (cell.ahead - distance).hypot(cell.left) - 1.0,
    (distance * distance - 1.0).abs().sqrt() - along,
  )
  if cell.ahead < -blur or clearance < -blur { expect cell.mark == ' ' }
  if cell.ahead <= blur or clearance <= blur { return }

  low = (cell.left - 1.0 / 6.0).atan2(cell.ahead).to_degrees()
  high = (cell.left + 1.0 / 6.0).atan2(cell.ahead).to_degrees()
  best = lane.map(open => (open.left + open.right) / 2.0) else 0.0

  // A shot within `blur` of the cell's border may count either way.
  (surely, maybe) = (best.clamp(low + blur, high - blur), best.clamp(low - blur, high + blur))
  if cell.mark == '=' {
    expect scene.is_open(scene.aim(maybe))
    return
  }

  expect not scene.is_open(scene.aim(surely))
  if cell.mark == '.' {
    expect scene.balls_in_the_way(scene.aim(F64(0).clamp(low - blur, high + blur))) is not none
  } else {
    expect scene.balls_in_the_way(scene.aim(F64(0).clamp(low + blur, high - blur))) is none
  }
}

fn place(scene: Scene, ball: Disk) -> (F64, F64) {
  length = F64(ball.distance_squared(scene.cue)).sqrt() / scene.reach()
  angle = F64(ball.y - scene.cue.y).atan2(F64(ball.x - scene.cue.x)) - scene.bearing()
  (length * angle.cos(), length * angle.sin())
}

fn is_near(a: Cell, b: Cell, ahead: F64, left: F64) -> Bool {
  (a.ahead - b.ahead).abs() <= ahead and (a.left - b.left).abs() <= left
}

table rank(mark: Char) -> Int {
  'C'  => 0
  'T'  => 1
  'B'  => 2
  't'  => 3
  'o'  => 4
  else => 5
}
