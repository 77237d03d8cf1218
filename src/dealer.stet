// Deals the days that the player gets.
import random { Rng }
import ./day { Day, Group }
import ./weather { Outlook }

pub fn deal(edit rng: Rng, outlook: Outlook) -> Day {
  var groups: [Group; 3] = [:club, :students, :family]
  rng.shuffle(edit groups)
  Day.new(weather.generate(edit rng, outlook), groups)
}
