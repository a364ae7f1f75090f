// What makes one way of sharing out the males better than another.
import ./ranking { Match }

// `allowed` has each female's matches, in the order of her ranking, and `limits` has the most
// females that each animal of the pedigree may have. A plan is a list of picks, one for each
// female. A pick is a place among her matches, or the place after the last if she goes without.
pub data Choices { allowed: List<List<Match>>, limits: List<Size> }

pub fn Choices.picked(self, female: Int, pick: Int) -> Match? { @allowed[female].get(pick) }

// Three aims are about the whole plan, and then each female's place in her ranking is one more.
const herd_aims = 3

pub fn Choices.aim_count(self) -> Int { herd_aims + @allowed.size }

// What one pick costs by one aim. The best plan has the lowest total by the first aim that differs.
pub fn Choices.cost(self, aim: Int, female: Int, pick: Int) -> Int {
  if aim >= herd_aims {
    return if aim - herd_aims == female { pick } else { 0 }
  }

  judged = @picked(female, pick) else return Int(aim == 0)
  match aim {
    0 => 0
    1 => Int(judged.evidence is :thin)
    else => judged.inbreeding
  }
}
