# Notes

## Open questions
SPEC.md is a brief, so each of these was decided here. The owner may want another answer.

- **How many panelists are too few?** Fewer than 30, unless the operator sets another number.
- **How much watching counts toward reach?** Three minutes of one program, or all of a shorter one.
  The minutes needn't be in a row. A researcher may ask for another length.
- **Must a home report on every day of a period?** Yes, from every meter that's in service. One
  sample and one set of weights then serve the whole period, whatever programs are asked about,
  which is why adding a program can't lower reach. But a long period loses many homes, unless their
  meters send the missing days later.
- **How late may catch-up be?** There's no fixed window. Viewing counts if it took place in the
  period that's asked about, so a period of eight days gives "live plus seven".
- **Does watching twice count twice?** No, not even toward average audience.
- **Should two answers be checked against each other?** They aren't. Someone who compares answers
  for nearly the same programs or days can work out a difference that rests on few panelists, though
  not their names. So keys are for trusted staff.

## Rules that must always hold
1. A panelist counts once toward reach, however many channels, devices and airings they watched on.
2. Adding a program never lowers reach.
3. Viewing is credited only to the part of a program that really aired, and that was on the screen.
4. A home whose meters didn't report is left out before weighting, and the weights of the rest add
   up to the population of every age group and region.
5. No result that rests on too few panelists is shown, or can be had by subtracting within a reply.
6. A producer sees only their own programs, and nobody can read what one home watched.
7. Viewing is kept only for homes that consent, and only a home's own meters can report it.
