// Draws positions whose names are hard to fit into a picture.
import random { Rng }

// The first ball is named cue, and the second red.
pub data Crowd { file: Text, names: List<Text> }

// The table's length and width, and a whole diameter. Letters go by the table, so these range from
// balls that are much larger than a letter to a whole pack that's smaller than one.
const sizes: List<(Int, Int, Int)> = [
  (3569, 1778, 52),
  (3569, 1778, 52),
  (1778, 3569, 52),
  (2540, 1270, 57),
  (700, 500, 52),
  (9000, 120, 52),
  (120, 9000, 52),
  (1_000_000, 1_000_000, 52),
  (9000, 9000, 1000),
  (30, 20, 2),
]

const alphabets = ["red0189", "W", "m@%", "il.J", "Qgy<&>_", "ŒЉ", "Ǆ‱", "Ẳ\u{6b8}a", "\u{488}j"]

// The balls are scattered, or packed in a corner, on a cushion or in the middle, or some of each.
pub fn draw(seed: u64, ball_count: Int, longest_name: Int) -> Crowd {
  var rng = random.new(seed)
  (length, width, diameter) = sizes[rng.below(sizes.size)]
  margin = diameter.ceil_div(2)
  (room_x, room_y) = (length - 2 * margin, width - 2 * margin)
  pack = (room_x * rng.below(3) / 2, room_y * rng.below(3) / 2)
  packed_count = [0, ball_count / 2, ball_count - 1, ball_count][rng.below(4)]

  // The places of a close pack, from its middle outward.
  var places = List<(Int, Int)>()
  for row in -ball_count..=ball_count {
    for column in -ball_count..=ball_count {
      across = column * diameter + row % 2 * margin
      (x, y) = (pack.0 + across, pack.1 + row * (diameter * 7).ceil_div(8))
      if 0 <= x <= room_x and 0 <= y <= room_y { places.push((x, y)) }
    }
  }

  places.sort_by(place => distance_squared(place, pack))
  places.truncate(packed_count)
  for _ in 0..100 * ball_count {
    if places.size == ball_count { break }
    place = (rng.below(room_x + 1), rng.below(room_y + 1))
    if places.all(other => distance_squared(place, other) >= diameter * diameter) {
      places.push(place)
    }
  }

  rng.shuffle(edit places)
  names = draw_names(edit rng, places.size, longest_name)
  var file = "diameter {diameter}\n"
  if rng.below(5) > 0 { file.add("table {length} {width}\n") }
  for index, (x, y) in places { file.add("{names[index]} {x + margin} {y + margin}\n") }
  Crowd { file, names }
}

fn draw_names(edit rng: Rng, count: Int, longest: Int) -> List<Text> {
  var names = Set<Text>()
  names.extend(["cue", "red"])
  while names.size < count {
    letters = alphabets[rng.below(alphabets.size)].char_list()
    size = if rng.below(2) == 0 { longest } else { 1 + rng.below(longest) }
    name = List.filled_by(size, _ => "{letters[rng.below(letters.size)]}").join("")
    names.add(if rng.below(3) == 0 { "red{names.size}" } else { name })
  }

  names.keys()
}

fn distance_squared(a: (Int, Int), b: (Int, Int)) -> Int { (a.0 - b.0).pow(2) + (a.1 - b.1).pow(2) }
