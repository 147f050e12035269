// What the tests against a model look for, to be sure that their random panels try withholding.

// Whether a list has a withheld figure beside one that has viewers. A 0 doesn't count, since an
// unused mode is shown as that whatever else is withheld.
pub fn is_partly_shown(figures: [Int?]) -> Bool {
  figures.any(figure => figure is none) and figures.any(figure => (figure else 0) > 0)
}
