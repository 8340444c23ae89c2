// What each night of the winter holds. It's all settled at the start, so a forecast is never wrong.
import random { Rng }

pub const nights = 12

// Time is counted in paces. The winter begins with its long nights, and then each is shorter than
// the one before.
pub const long_nights = 6
pub const longest_night = 60
const nightly_shortening = 3

// Every winter has these snowfalls, in centimeters, so that none is much luckier than another.
const snowfalls: List<Size> = [0, 0, 0, 0, 1, 1, 2, 2, 3, 3, 4, 7]

// The first morning costs the scientists this much interest, and each one after it costs more.
const first_boredom = 20

// What's in the pantry. Each dish is served once in a winter.
pub table Dish  | title: Str         | meals: Size {
  noodles       | "instant noodles"  | 2
  sardines      | "tinned sardines"  | 2
  cocoa         | "a tin of cocoa"   | 2
  mint_cake     | "mint cake"        | 2
  momos         | "a tray of momos"  | 3
  lentils       | "a pot of dal"     | 3
  pancakes      | "cold pancakes"    | 3
  marmalade     | "marmalade"        | 3
  salami        | "a yard of salami" | 3
  cheese        | "a whole cheese"   | 4
  ham           | "a smoked ham"     | 4
  birthday_cake | "a birthday cake"  | 4
}

// The snow falls just before dawn, on top of that night's marks.
pub data Outlook { snowfall: Size, boredom: Size, dish: Dish }

// The first night is always clear, so that a new player sees what becomes of her tracks.
pub fn draw(edit rng: Rng) -> List<Outlook> {
  var falls = snowfalls, menu = Dish.all.map(dish => dish)
  rng.shuffle(edit menu)
  rng.shuffle(edit falls[1..])
  List.filled_by(nights, night => Outlook {
    snowfall: falls[night],
    boredom: first_boredom + night,
    dish: menu[night],
  })
}

// `night` counts from 0.
pub fn usual_paces(night: Size) -> Size {
  claim if night < 6 { result == 60 }
  claim if 6 <= night < 12 { result == [57, 54, 51, 48, 45, 42][night - 6] }

  longest_night - nightly_shortening * max(night + 1 - long_nights, 0)
}

test "there's an outlook for every night, and the first is clear" (seed: u32) {
  var rng = random.new(seed)
  outlooks = draw(edit rng)
  expect outlooks.size == nights and outlooks[0].snowfall == 0
}

test "every winter has the same snowfalls and dishes, and grows duller by the day" (seed: u32) {
  var rng = random.new(seed)
  outlooks = draw(edit rng)
  expect outlooks.map(each => each.snowfall).sorted() == [0, 0, 0, 0, 1, 1, 2, 2, 3, 3, 4, 7]
  expect outlooks.map(each => each.dish.meals).sorted() == [2, 2, 2, 2, 3, 3, 3, 3, 3, 4, 4, 4]
  expect Set.of(outlooks.map(each => each.dish)).size == 12
  expect outlooks.map(each => Int(each.boredom)) == List.filled_by(12, night => 20 + night)
}

test "the snowfalls and the dishes are shuffled" {
  var rng = random.new(1)
  (first, second) = (draw(edit rng), draw(edit rng))
  expect first.map(each => each.snowfall) != second.map(each => each.snowfall)
  expect first.map(each => each.dish) != second.map(each => each.dish)
}
