// The picture's colors.
import ./view { Access }

pub const rail = "#6b4226"
pub const cloth = "#17633a"

pub const cue_ball = "#ffffff"
pub const target = "#ffd400"
pub const blocker = "#e5352b"
pub const other_ball = "#9aa8a0"

pub const open_lane = "#f5eeb0"
pub const blocked_shots = "#0b3a21"

pub const ink = "#ffffff"
pub const outline = "#101010"

// Of a practice position that gives this access.
pub table mark(access: Access) -> Str {
  :full    => "#7ee0ff"
  :partial => "#ffb347"
  :hidden  => "#ff7ad9"
}
