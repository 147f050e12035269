// Keeps back what rests on too few panelists. A withheld figure is none, and is sent as null.
import ./estimates { Estimate }

pub data Threshold { panelists: Int } where panelists >= 2

pub fn disclose(estimate: Estimate, least: Threshold) -> Int? {
  claim is_disclosed(result, estimate.people, estimate.panelists, least)

  if estimate.panelists >= least.panelists { estimate.people } else { none }
}

// A figure is withheld exactly if it rests on too few panelists, and is otherwise unchanged.
pub spec fn is_disclosed(figure: Int?, people: Int, panelists: Int, least: Threshold) -> Bool {
  if panelists < least.panelists { figure is none } else { figure is some(it) and it == people }
}

// For figures that add up to a total that's shown too. A withheld part could be found by taking the
// others from the total, so the smallest part that could be shown is withheld along with it.
pub fn disclose_parts(parts: [Estimate], least: Threshold) -> List<Int?> {
  claim are_disclosed(result, parts.map(it => it.people), parts.map(it => it.panelists), least)

  var shown = parts.map(part => disclose(part, least))
  if shown.any(it => it is none) and find_smallest(parts, at => shown[at] is not none) is some(i) {
    shown[i] = none
  }

  shown
}

// Whether `figures` is what may be shown of some parts of a total. Each part has its number of
// `people`, and the number of `panelists` that it rests on.
pub spec fn are_disclosed(
  figures: [Int?],
  people: [Int],
  panelists: [Int],
  least: Threshold,
) -> Bool {
  if figures.size != panelists.size or people.size != panelists.size { return false }
  is_right = every i, figure in figures {
    if figure is some(shown) { shown == people[i] and panelists[i] >= least.panelists }
  }

  // If some parts are shown and some aren't, what's left of the total rests on enough panelists.
  hides_enough = if figures.any(it => it is none) and figures.any(it => it is not none) {
    any i, figure in figures { figure is none and panelists[i] >= least.panelists }
  } else {
    true
  }

  // At most one part is withheld that needn't be for its own sake, and only if another has to be.
  hides_no_more = every i, figure in figures {
    if figure is none and panelists[i] >= least.panelists {
      panelists.any(count => count < least.panelists) and every j, other in figures {
        j == i or other is not none or panelists[j] < least.panelists
      }
    }
  }

  is_right and hides_enough and hides_no_more
}

// For a list in which only some entries are parts of the total. The others are none, and neither
// hide a part nor need hiding. Each keeps its place, and is shown as `otherwise`.
pub fn disclose_among(entries: [Estimate?], least: Threshold, otherwise: Int?) -> List<Int?> {
  claim result.size == entries.size
  claim every i, entry in entries {
    if entry is some(part) {
      result[i] is none or is_disclosed(result[i], part.people, part.panelists, least)
    } else {
      result[i] == otherwise
    }
  }

  claim are_disclosed(
    figures_of_parts(result, entries),
    entries.filter_map(it => it).map(it => it.people),
    entries.filter_map(it => it).map(it => it.panelists),
    least,
  )

  parts = entries.filter_map(it => it)
  shown = disclose_parts(parts, least)
  var figures = List<Int?>(), next = 0
  for at, entry in entries {
    invariant figures.size == at
    invariant next == entries[..at].filter_map(it => it).size and next <= shown.size
    invariant figures_of_parts(figures, entries[..at]) == shown[..next]
    invariant every i, figure in figures {
      if entries[i] is some(part) {
        figure is none or is_disclosed(figure, part.people, part.panelists, least)
      } else {
        figure == otherwise
      }
    }

    if entry is some(part) {
      prove parts
        == entries[..at].filter_map(it => it) + [part] + entries[at + 1..].filter_map(it => it)
      figures.push(shown[next])
      next += 1
    } else {
      figures.push(otherwise)
    }
  }

  figures
}

// The figures whose entries are parts, in order.
pub spec fn figures_of_parts(figures: [Int?], entries: [Estimate?]) -> List<Int?> {
  if figures.is_empty() or figures.size != entries.size { return [] }
  last = figures.size - 1
  earlier = figures_of_parts(figures[..last], entries[..last])
  if entries[last] is none { earlier } else { earlier + [figures[last]] }
}

// Which figure to withhold in order to hide others: the candidate with the fewest panelists, or the
// first of them on a tie.
fn find_smallest(figures: [Estimate], is_candidate: fn(Size) -> Bool) -> Size? {
  claim (result is none) == every i in 0..figures.size { not is_candidate(i) }
  claim if result is some(i) { i < figures.size and is_candidate(i) }

  var smallest: Size? = none
  for i, figure in figures {
    if not is_candidate(i) { continue }
    if smallest is some(best) and figures[best].panelists <= figure.panelists { continue }
    smallest = i
  }

  smallest
}

// A part of a total, and the position of the subtotal that it's in, if any.
pub data Part { panelists: Size, is_hidden: Bool, subtotal: Size? }

// For figures that each add up some parts of a total, as an area does regions. Which parts are
// hidden is already settled, so a subtotal is withheld wherever it would give them away.
pub fn disclose_subtotals(subtotals: [Estimate], parts: [Part], least: Threshold) -> List<Int?> {
  claim result.size == subtotals.size
  claim every i, subtotal in subtotals {
    if subtotal.panelists >= least.panelists and leaves_enough(i, result, parts, least) {
      result[i] == subtotal.people
    } else {
      result[i] is none
    }
  }

  var shown = List.filled_by(subtotals.size, i => {
    is_safe = is_safe_to_leave(parts, least, subtotal => subtotal == i)
    if is_safe { disclose(subtotals[i], least) } else { none }
  })

  if is_safe_to_leave(parts, least, subtotal => not is_shown(subtotal, shown)) { return shown }

  // One more is always enough, since a shown subtotal's hidden parts rest on enough by themselves.
  cover = find_smallest(subtotals, at => can_cover(at, parts, shown)) else return shown
  shown[cover] = none
  prove not leaves_enough(cover, shown, parts, least)

  shown
}

// Taking a subtotal's shown parts from it leaves its hidden ones. Taking it and all else that's
// shown from the total leaves the hidden parts that are in no shown subtotal.
pub spec fn leaves_enough(at: Int, shown: [Int?], parts: [Part], least: Threshold) -> Bool {
  not parts.any(part => part.is_hidden and part.subtotal == at)
    or (rest_on_enough(parts, least, it => it == at)
      and rest_on_enough(parts, least, it => it != at and not is_shown(it, shown)))
}

// Whether the hidden parts of the subtotals that are left, if there are any, rest on enough
// panelists together.
pub spec fn rest_on_enough(parts: [Part], least: Threshold, is_left: fn(Size?) -> Bool) -> Bool {
  not parts.any(it => it.is_hidden and is_left(it.subtotal))
    or parts.sum(it => if it.is_hidden and is_left(it.subtotal) { it.panelists } else { 0 })
      >= least.panelists
}

fn is_safe_to_leave(parts: [Part], least: Threshold, is_left: fn(Size?) -> Bool) -> Bool {
  claim result == rest_on_enough(parts, least, is_left)

  left = parts.filter(part => part.is_hidden and is_left(part.subtotal))
  left.is_empty() or left.sum(part => part.panelists) >= least.panelists
}

pub fn is_shown(subtotal: Size?, shown: [Int?]) -> Bool {
  subtotal is some(i) and shown.get(i) is some(some(_))
}

// Whether it's a shown subtotal that has a hidden part. Withholding one that has none would hide
// nothing, since its parts could be added up.
fn can_cover(at: Size, parts: [Part], shown: [Int?]) -> Bool {
  is_shown(at, shown) and parts.any(part => part.is_hidden and part.subtotal == at)
}
