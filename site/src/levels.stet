// The nets of one morning, in the order that they're played.
import ./dealer { Recipe, deal }
import ./game { Game }
import ./net { Net, first_numbers }

// Two unlike gaps seldom take the same number. The nets with forks are ones where that happens
// while the balloons are still large enough to see.
pub table Level | title: Str    | numbers: [Int; 4] | size: Int | highest: Int | forks: Int {
  first_light   | "First Light" | [-1, 2, 2, 3]     | 5         | 6            | 0
  dewfall       | "Dewfall"     | [-2, 3, 6, 7]     | 6         | 22           | 0
  skylark       | "Skylark"     | [-3, 5, 8, 8]     | 9         | 45           | 0
  crossroads    | "Crossroads"  | [-12, 21, 29, 32] | 6         | 160          | 1
  orchard       | "Orchard"     | [-20, 33, 52, 57] | 9         | 310          | 1
  millpond      | "Millpond"    | [-9, 14, 26, 27]  | 11        | 180          | 1
  sunflower     | "Sunflower"   | [-21, 34, 55, 66] | 11        | 340          | 1
  weathervane   | "Weathervane" | [-11, 16, 36, 37] | 12        | 190          | 1
  haymaker      | "Haymaker"    | [-15, 28, 33, 40] | 13        | 335          | 2
  thermal       | "Thermal"     | [-15, 24, 41, 44] | 15        | 340          | 2
  cirrus        | "Cirrus"      | [-21, 38, 47, 62] | 17        | 570          | 2
  high_noon     | "High Noon"   | [-7, 12, 17, 20]  | 21        | 212          | 2
}

pub fn Level.net(self) -> Net {
  Net.of_numbers(@numbers) else panic("a level's four circles must all touch")
}

pub fn Level.game(self, seed: Int) -> Game {
  claim first_numbers(result.net) == @numbers and result.net.filled.is_empty()

  Game(deal(@net(), Recipe { size: @size, highest: @highest, forks: @forks }, seed))
}

// The first net shows no sum until it flies. So it has no pencil to plan with, and no crosses.
pub fn Level.is_filled_by_eye(self) -> Bool { self == :first_light }

// Every seed deals the first net the same five balloons.
pub fn Level.has_one_hand(self) -> Bool { self == :first_light }

pub fn Level.next(self) -> Level? { Level.all.get(Int(self) + 1) }
