// Keeps back what rests on too few panelists. A withheld figure is none, and is sent as null.
import ./estimates { Estimate }

pub data Threshold { panelists: Int } where panelists >= 2

pub fn disclose(estimate: Estimate, least: Threshold) -> Int? {
  claim is_disclosed(result, estimate.people, estimate.panelists, least)

  if estimate.panelists >= least.panelists { estimate.people } else { none }
}

// A figure is withheld exactly if it rests on too few panelists, and is otherwise unchanged.
pub spec fn is_disclosed(figure: Int?, people: Int, panelists: Int, least: Threshold) -> Bool {
  if panelists < least.panelists { figure is none } else { figure is some(it) and it == people }
}

// For figures that add up to a total that's shown too. A withheld part could be found by taking the
// others from the total, so the smallest part that could be shown is withheld along with it.
pub fn disclose_parts(parts: [Estimate], least: Threshold) -> List<Int?> {
  claim are_disclosed(result, parts.map(it => it.people), parts.map(it => it.panelists), least)

  var shown = parts.map(part => disclose(part, least))
  if shown.any(it => it is none) and find_smallest_sound(parts, least) is some(i) {
    shown[i] = none
  }

  shown
}

// Whether `figures` is what may be shown of some parts of a total. Each part has its number of
// `people`, and the number of `panelists` that it rests on.
pub spec fn are_disclosed(
  figures: [Int?],
  people: [Int],
  panelists: [Int],
  least: Threshold,
) -> Bool {
  if figures.size != panelists.size or people.size != panelists.size { return false }
  is_right = every i, figure in figures {
    if figure is some(shown) { shown == people[i] and panelists[i] >= least.panelists }
  }

  // If some parts are shown and some aren't, what's left of the total rests on enough panelists.
  hides_enough = if figures.any(it => it is none) and figures.any(it => it is not none) {
    any i, figure in figures { figure is none and panelists[i] >= least.panelists }
  } else {
    true
  }

  // At most one part is withheld that needn't be for its own sake, and only if another has to be.
  hides_no_more = every i, figure in figures {
    if figure is none and panelists[i] >= least.panelists {
      panelists.any(count => count < least.panelists) and every j, other in figures {
        j == i or other is not none or panelists[j] < least.panelists
      }
    }
  }

  is_right and hides_enough and hides_no_more
}

fn find_smallest_sound(parts: [Estimate], least: Threshold) -> Size? {
  claim (result is none) == parts.all(part => part.panelists < least.panelists)
  claim if result is some(i) { i < parts.size and parts[i].panelists >= least.panelists }

  var smallest: Size? = none
  for i, part in parts {
    if part.panelists < least.panelists { continue }
    if smallest is some(best) and parts[best].panelists <= part.panelists { continue }
    smallest = i
  }

  smallest
}
