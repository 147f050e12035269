// Keeps back what rests on too few panelists. A withheld figure is none, and is sent as null.
import ./estimates { Estimate }

pub data Threshold { panelists: Int } where panelists >= 2

pub fn disclose(estimate: Estimate, least: Threshold) -> Int? {
  claim is_disclosed(result, estimate.people, estimate.panelists, least)

  if estimate.panelists >= least.panelists { estimate.people } else { none }
}

// A figure is withheld exactly if it rests on too few panelists, and is otherwise unchanged.
pub spec fn is_disclosed(figure: Int?, people: Int, panelists: Int, least: Threshold) -> Bool {
  if panelists < least.panelists { figure is none } else { figure is some(it) and it == people }
}

// For figures that add up to a total that's shown too. A withheld part could be found by taking the
// others from the total, so the smallest part that could be shown is withheld along with it.
pub fn disclose_parts(parts: [Estimate], least: Threshold) -> List<Int?> {
  claim are_disclosed(result, parts.map(it => it.people), parts.map(it => it.panelists), least)

  var shown = parts.map(part => disclose(part, least))
  if shown.any(it => it is none) and find_smallest_sound(parts, least) is some(i) {
    shown[i] = none
  }

  shown
}

// Whether `figures` is what may be shown of some parts of a total. Each part has its number of
// `people`, and the number of `panelists` that it rests on.
pub spec fn are_disclosed(
  figures: [Int?],
  people: [Int],
  panelists: [Int],
  least: Threshold,
) -> Bool {
  if figures.size != panelists.size or people.size != panelists.size { return false }
  is_right = every i, figure in figures {
    if figure is some(shown) { shown == people[i] and panelists[i] >= least.panelists }
  }

  // If some parts are shown and some aren't, what's left of the total rests on enough panelists.
  hides_enough = if figures.any(it => it is none) and figures.any(it => it is not none) {
    any i, figure in figures { figure is none and panelists[i] >= least.panelists }
  } else {
    true
  }

  // At most one part is withheld that needn't be for its own sake, and only if another has to be.
  hides_no_more = every i, figure in figures {
    if figure is none and panelists[i] >= least.panelists {
      panelists.any(count => count < least.panelists) and every j, other in figures {
        j == i or other is not none or panelists[j] < least.panelists
      }
    }
  }

  is_right and hides_enough and hides_no_more
}

fn find_smallest_sound(parts: [Estimate], least: Threshold) -> Size? {
  claim (result is none) == parts.all(part => part.panelists < least.panelists)
  claim if result is some(i) { i < parts.size and parts[i].panelists >= least.panelists }

  var smallest: Size? = none
  for i, part in parts {
    if part.panelists < least.panelists { continue }
    if smallest is some(best) and parts[best].panelists <= part.panelists { continue }
    smallest = i
  }

  smallest
}

// A part of a total that's withheld, and the position of the subtotal that it's in, if any.
pub data Hidden { panelists: Int, subtotal: Size? }

// For figures that each add up some parts of a total, as an area does regions. Which parts are
// shown is already settled, so a subtotal is withheld wherever it would give the `hidden` ones
// away.
pub fn disclose_subtotals(subtotals: [Estimate], hidden: [Hidden], least: Threshold) -> List<Int?> {
  // Taking a subtotal's shown parts from it leaves its hidden ones.
  var shown = List.filled_by(subtotals.size, i => {
    is_safe = are_safe_to_leave(hidden.filter(part => part.subtotal == i), least)
    if is_safe { disclose(subtotals[i], least) } else { none }
  })

  // Taking all that's shown from the total leaves the hidden parts that are in no shown subtotal.
  left = hidden.filter(part => not (part.subtotal is some(i) and shown[i] is not none))
  if not are_safe_to_leave(left, least) and find_cover(subtotals, hidden, shown) is some(i) {
    shown[i] = none
  }

  shown
}

fn are_safe_to_leave(parts: [Hidden], least: Threshold) -> Bool {
  parts.is_empty() or parts.sum(part => part.panelists) >= least.panelists
}

// The smallest shown subtotal that has a hidden part. Withholding one that has none would hide
// nothing, since its parts could be added up.
fn find_cover(subtotals: [Estimate], hidden: [Hidden], shown: [Int?]) -> Size? {
  var smallest: Size? = none
  for i, subtotal in subtotals {
    if shown[i] is none or not hidden.any(part => part.subtotal == i) { continue }
    if smallest is some(best) and subtotals[best].panelists <= subtotal.panelists { continue }
    smallest = i
  }

  smallest
}
