// How much of the angle between the target's edges some shots take up, as it's shown. Rounding
// never makes some of the shots look like all of them or none.
import ./view { Lane, View }

pub type Percent = Int where 1 <= it <= 99
pub type Share = nothing | under_one | about(Percent) | over_ninety_nine | all

pub fn of_open_shots(seen: View) -> Share {
  claim (result == :nothing) == (seen.access() == :hidden)
  claim (result == :all) == (seen.access() == :full)

  lane = seen.open else return :nothing
  if seen.blockers.is_empty() { :all } else { of_part(lane, seen.whole) }
}

// The lane has some of the shots at the target, but not all.
pub fn of_part(lane: Lane, whole: Lane) -> Share {
  claim result is not :nothing | :all

  percent = 100.0 * width(lane) / width(whole)
  if percent < 1.0 { return :under_one }
  if percent > 99.0 { return :over_ninety_nine }
  :about(percent.round().to_int(1, 99) else panic("the target's edges are apart"))
}

pub Share is Shown {
  fn text(self) -> Text {
    match self {
      :nothing => "0%"
      :under_one => "under 1%"
      :about(percent) => "{percent}%"
      :over_ninety_nine => "over 99%"
      :all => "100%"
    }
  }
}

// This is higher for a share that's shown as larger.
pub fn Share.level(self) -> Int {
  match self {
    :nothing => 0
    :under_one => 1
    :about(percent) => 1 + percent
    :over_ninety_nine => 101
    :all => 102
  }
}

fn width(lane: Lane) -> F64 { lane.left.degrees() - lane.right.degrees() }
