// The games that tests begin from, and known ways through them.
import ../almanac { Outlook }
import ../valley { Valley }
import ../winter { Winter }

pub const paces_by_night = [60, 60, 60, 60, 60, 60, 57, 54, 51, 48, 45, 42]

// A winter in the bare valley, with a night for each snowfall. The den is G, at (3, 11), the camp
// begins at (13, 9), and the pantry always has 3 meals.
pub fn bare_winter(snowfalls: [Size], boredom: Size) -> Winter {
  outlooks = snowfalls.map(snowfall => Outlook { snowfall, boredom, dish: :momos })
  Winter.begin(Valley.bare(), :g, outlooks)
}

// From the bare valley's den to its first camp, and home.
pub const bare_way_out = "wwdddddddddd"
pub const bare_way_back = "ssaaaaaaaaaa"
pub const bare_raid = bare_way_out + bare_way_back

// This leaves a trail to that den that's worth over 25 suspicion, as a raid does.
pub const bare_stroll = "dddddddddaaaaaaaaa"

// From valley 1's den to its first camp, and home. The den is E, at (18, 15).
pub const valley_1_way_out = "wwawawawawa"
pub const valley_1_way_back = "sdsdsdsdsds"
pub const valley_1_raid = valley_1_way_out + valley_1_way_back

// Random winters are short. This is the way through valley 1 that test/run.py takes, one night to a
// line. It brings out all three lanterns, and fills their map.
pub const winning_nights: Str = embed "../../test/winning_nights.txt"

// Another way through valley 1, with no sweeping. Each line is one night's keys.
pub const racing_nights: List<Text> = [
  "aaawawawwwwdddsdssssds",
  "aaawwawasdsdsddd",
  "aasawwsddd",
  "",
  "aasawwwawassddsddd",
  "aaawwawaaasasaddddddsddd",
  "..",
  "awwaawawwwwaawsssssssdsddddd",
  "wwwwawawawaaawwsssdsdsdsdsdsds",
  "aaasawdwwddsds",
  "..awwaaddsds",
  "wwawawawwwaaawwssdsdsdsdsdsdss",
]

// In valley 1154, these nights get cave F searched, and move the camp onto an old photo's spot.
pub const searching_nights: List<Text> = [
  "ssssssssssssd wwwwwww a wwwww",
  "sssdssssssssa wwwwwwwwwww",
  "ssssdssssda wwww a wwww",
]

// This brings out the first lantern in valley 1.
pub const two_raids: List<Text> = [valley_1_raid, "wawawawadsdsdsds"]
