// Keeps back what rests on too few panelists. A withheld figure is none, and is sent as null.
import ./estimates { Estimate }

pub data Threshold { panelists: Int } where panelists >= 2

pub fn disclose(estimate: Estimate, least: Threshold) -> Int? {
  claim (result is none) == (estimate.panelists < least.panelists)
  claim if result is some(people) { people == estimate.people }

  if estimate.panelists >= least.panelists { estimate.people } else { none }
}

// For figures that add up to a total that's shown too. A withheld part could be found by taking the
// others from the total, so the smallest part that could be shown is withheld along with it.
pub fn disclose_parts(parts: [Estimate], least: Threshold) -> List<Int?> {
  claim result.size == parts.size
  claim every i, part in parts {
    if result[i] is some(people) { people == part.people and part.panelists >= least.panelists }
  }

  // If some parts are shown and some aren't, what's left of the total rests on enough panelists.
  claim if result.any(it => it is none) and result.any(it => it is not none) {
    any i, part in parts { result[i] is none and part.panelists >= least.panelists }
  }

  // At most one part is withheld that needn't be for its own sake, and only if another has to be.
  claim every i, part in parts {
    if result[i] is none and part.panelists >= least.panelists {
      parts.any(it => it.panelists < least.panelists) and every j, other in parts {
        j == i or result[j] is not none or other.panelists < least.panelists
      }
    }
  }

  var shown = parts.map(part => disclose(part, least))
  if shown.any(it => it is none) and find_smallest_sound(parts, least) is some(i) {
    shown[i] = none
  }

  shown
}

fn find_smallest_sound(parts: [Estimate], least: Threshold) -> Size? {
  claim (result is none) == parts.all(part => part.panelists < least.panelists)
  claim if result is some(i) { i < parts.size and parts[i].panelists >= least.panelists }

  var smallest: Size? = none
  for i, part in parts {
    if part.panelists < least.panelists { continue }
    if smallest is some(best) and parts[best].panelists <= part.panelists { continue }
    smallest = i
  }

  smallest
}
