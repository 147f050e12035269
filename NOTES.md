# Notes

## Open questions
SPEC.md is a brief, so each of these was decided here. The owner may want another answer.

- **Must withholding stand up to someone who does the sums?** It doesn't, so keys are for trusted
  staff. Stopping that would take noise in the figures, or only fixed sets of programs and days.
  Rounding coarsely would make it harder.
  - Two answers can be subtracted. If a program with one viewer is withheld, asking about a popular
    one with it and without it gives its exact reach and average. Nearby periods work too.
  - One answer can be enough, where `GET /sample` gives the weights away. If a northerner stands for
    2,000 people and a southerner for 2,637, a reach of 82,637 has exactly one southerner.
  - A reach that's all of a group's population, or nearly, tells of those who weren't reached.
- **May one person manage both the homes and the keys?** An admin does. So they can issue themselves
  a researcher's key, ask before and after changing a panelist's tenure, and learn what that named
  person watched. The keys that an admin issued also outlast their own token. Separate roles would
  make it take two people.
- **How many panelists are too few?** Fewer than 30, unless the operator sets another number. It
  counts viewers, whatever their weights. So a large group that hardly watched is withheld, though
  that's what would show it to be badly served. Counting the group's sample would show it.
- **How much watching counts toward reach?** Three minutes of one program, or all of a shorter one.
  The minutes needn't be in a row. A researcher may ask for another length.
- **Must a home report on every day of a period?** Yes, from every meter that's in service. One
  sample and one set of weights then serve the whole period, whatever programs are asked about,
  which is why adding a program can't lower reach. But a long period loses many homes, unless their
  meters send the missing days later.
- **How late may catch-up be?** There's no fixed window. Viewing counts if it took place in the
  period that's asked about, so a period of eight days gives "live plus seven".
- **Does watching twice count twice?** No, not even toward average audience.
- **Should old days ever be closed?** They aren't, so that mistakes can be corrected. But until its
  key is revoked, even a meter that's out of service can replace its old reports. A new region
  applies to all of a home's past. And a panelist who's added with a past date counts as having
  watched nothing, until those days' reports are sent again.
- **Should an average be over just what aired in the period?** It's over the programs' whole length.
  So one that runs past the last midnight, or aired before the period, pulls the average down.
- **Can one person withdraw consent, and be erased?** Only a whole home can. A person can leave the
  panel, which keeps their earlier viewing.

## Rules that must always hold
1. A panelist counts once toward reach, however many channels, devices and airings they watched on.
2. Adding a program never lowers reach.
3. Viewing is credited only to the part of a program that really aired, and that was on the screen.
4. A home whose meters didn't report is left out before weighting, and the weights of the rest add
   up to the population of every age group and region.
5. No result that rests on too few panelists is shown, or is all that's left when an answer's other
   parts are taken from their total.
6. A producer sees only their own programs, and no reply shows what one home watched.
7. Viewing is kept only for homes that consent, and only a home's own meters can report it.

## Other rules
**Matching**
- Viewing is live or a repeat, as the log marks the airing, if it's at most 60 seconds behind the
  broadcast. Anything later, and all viewing on demand, is catch-up.
- A second that's seen in several ways counts as live before repeat, and as repeat before catch-up.
- A program's length is the distinct seconds of it in the logs up to the period's last day. Other
  parts don't count even on demand, so a program that has never aired has no audience.
- Viewing of a channel, a time or a program that no log mentions is kept, and counts for nothing
  until one does. A missing log gives no warning.
- Two programs on two screens at once both count. Fractions of a second are dropped.
- Results are never final. A late report or any correction changes them, and so does a withdrawal.

**The sample**
- A panelist counts only if they were on the panel for the whole period. Their age, and the
  population, are those of its first day. Those below the first age group are left out.
- A home has one region, for all time. One that moves should be ended, and enrolled under a new id.
- A question gets 409 if no population applies, no home reported, an age group or region has nobody,
  a home that reported is in a region with no total, or the weights can't be fitted. Groups are never
  merged, and weights aren't capped. Raking stops after 10,000 rounds, which can be too few if the
  only fit has some panelists weigh thousands of times as much as others.

**Withholding**
- Reach rests on the panelists who were reached, and an average on those who saw any of it. So a
  figure with no viewers is withheld too, except that an unused mode is 0 if its total is shown.
- If an age group, a region or a mode is withheld, so is the one with the fewest panelists among
  those that could be shown. Adding a program can change which that is.
- The sample's sizes are never withheld, since they say nothing of viewing.
- Figures are rounded to whole people, so parts may not add up exactly.

**What's accepted**
- An airing must have ended, be of a program in the catalog, and last at most 24 hours.
- A whole report is refused if an interval names someone who isn't on the panel that day, or if one
  panelist's intervals add up to over 48 hours.
- No tenure starts before the home's consent. That date can't change, and panelists and meters can't
  be dropped from a home, only ended.
- A population's age groups and regions must add up to the same number.
- A withdrawn home's id gets 409 until its viewing is erased, which takes moments. The store's files
  may hold the old bytes for a day, and backups keep them.
- An admin sees no results without a researcher's or a producer's key.
- The sizes are 366 days in a period, 50 panelists and 50 meters in a home, 30 age groups and 100
  regions of 100 million people each, 1 MiB for a log or a report, and 8 MiB for a question.
