# Notes

## Rules that must always hold
1. A panelist counts once toward reach, however many channels, devices and airings they watched on.
2. Adding a program never lowers reach. Nor does covering more programs lower a weekly reach, or an
   average of it, that both answers show.
3. Viewing is credited only to the part of a program that really aired, and that was on the screen.
4. A home whose meters didn't report is left out before weighting, and the weights of the rest add
   up to the population of every age group and region.
5. No result that rests on too few panelists is shown, or is all that's left when an answer's other
   parts are taken from their total. Each panelist counts once, however many weeks they watched.
6. A producer sees only their own programs. No reply gives a home's reports, or names a home or a
   panelist beside their viewing.
7. Viewing is kept only for homes that consent, and only a home's own meters can report it.
8. A week's reach is what `POST /audience` gives for it, wherever both show it. A week that couldn't
   be measured never counts as nobody watching.
9. Asking for areas changes nothing else in the answer.
10. An area's figure, where it's shown, is the sum of its regions' figures before rounding, to the
    nearest person.
11. Someone who saw all of a program, in one unbroken airing or playing of a second or more, is
    reached, whatever fractions its times have. Someone who saw none of it never is.
12. A refused log or home changes nothing that's stored.
13. An answer never mixes the data of two moments.

## Other rules
**Who is trusted**
- Admins and key holders are trusted staff. One admin manages both the homes and the keys, so they
  could issue themselves a researcher's key, ask before and after changing a panelist's tenure, and
  learn what that person watched. The keys that an admin issued outlast their own token.
- Researchers may choose any areas, though subtracting two answers can then give a thin region away.
  They're trusted staff, and withholding guards one answer at a time.

**Matching**
- The seconds that count toward reach are of one program, and needn't be in a row. Watching twice
  counts once, even toward average audience.
- Catch-up has no fixed window. Viewing counts if it took place in the period that's asked about, so
  a period of eight days gives "live plus seven".
- Average audience is over the programs' whole length. So one that runs past the last midnight, or
  aired before the period, pulls the average down.
- Viewing is live or a repeat, as the log marks the airing, if it's at most 60 seconds behind the
  broadcast. Anything later, and all viewing on demand, is catch-up.
- A second that's seen in several ways counts as live before repeat, and as repeat before catch-up.
- A program's length is the distinct seconds of it in the logs up to the period's last day. Other
  parts don't count even on demand, so a program that has never aired has no audience.
- Viewing of a channel, a time or a program that no log mentions is kept, and counts for nothing
  until one does. A missing log gives no warning.
- Two programs on two screens at once both count. Fractions of a second are dropped.
- Results are never final. A late report or any correction changes them, and so does a withdrawal.
- Old days stay open, so that mistakes can be corrected. Until its key is revoked, even a meter
  that's out of service can replace its old reports. A panelist who's added with a past date counts
  as having watched nothing, until those days' reports are sent again.

**The sample**
- A home has to report on every day of a period, from every meter that's in service. One sample and
  one set of weights then serve the whole period, whatever programs are asked about.
- A panelist counts only if they were on the panel for the whole period. Their age, and the
  population, are those of its first day. Those below the first age group are left out.
- A home has one region, for all time, so a new one applies to all of its past. One that moves
  should be ended, and enrolled under a new id.
- A panelist is one id in one home, so someone who's enrolled twice, as after a move, counts as two
  panelists, toward the threshold too.
- A question gets 409 if no population applies, no home reported, an age group or region has nobody,
  a home that reported is in a region with no total, or the weights can't be fitted. Groups are never
  merged, and weights aren't capped. Raking stops after 10,000 rounds, which can be too few if the
  only fit has some panelists weigh thousands of times as much as others.

**Weekly reach**
- A question covers its listed programs together with all that have a listed genre, or with neither
  list the whole catalog. The catalog's present genres apply to all weeks. An empty list, an unknown
  program, or a genre that no program has gets 400. A list that's `null` counts as left out.
- Weeks are seven days each, starting on `from`. Each is a period of its own, with its own
  population, sample, weights and ages, so catch-up counts in the week when it's watched. Weeks
  that would run past the year 9999 get 400.
- A week that `POST /audience` would refuse with 409 is listed with that code, and left out of every
  average. If all are, the question gets the first week's 409.
- `population` and `reach` are plain means over the measured weeks, and `percent` is 100 times the
  mean reach over the mean population. They're rounded only at the end, with halves going up.
- Groups are in the first measured week's order. The population's numbers and its regions' order may
  change, but measured weeks with different age groups or regions get 409 `groups_changed`.
- A year of it for 1,500 homes and 50,000 programs is due within 30 seconds, at about eleven
  intervals a person a day.

**Areas**
- Only `POST /audience` takes `areas`, and they aren't stored. Each has its own id and two or more
  regions, and no region is named twice. They're answered in the order asked. If the list is left
  out or `null`, the reply has no `areas`.
- An area is all the panelists of its regions, with the weights that they already have. Their
  viewers count together toward the threshold.
- A region that isn't in the period's population gets 400, unless the question gets 409. Any other
  fault in `areas`, such as a region that doesn't have an id's form, gets 400 even then.

**Withholding**
- Too few is fewer than 30, unless the operator sets another number. It counts viewers, whatever
  their weights, so a large group that hardly watched is withheld.
- The threshold counts panelists, even if they share a home.
- It guards one answer at a time, and not against someone who does the sums. Two answers can be
  subtracted, as for a popular program with and without one that had a single viewer. Where
  `GET /sample` gives the weights away, one reach can tell how many of each kind it holds. And a
  reach that's all of a group's population, or nearly, tells of those who weren't reached.
- Reach rests on the panelists who were reached, and average audience on those who saw any of it. So
  a figure with no viewers is withheld too, except that an unused mode is 0 if its total is shown.
- Average weekly reach rests on the different panelists who were reached in any measured week while
  in that group. Withheld weeks still count toward it. `percent` is withheld along with its reach.
- If an age group, a region, a mode or a measured week is withheld, so is the one in its list with
  the fewest panelists among those that could be shown, the first on a tie. Adding a program can
  change which that is.
- By rule 5, an area with enough viewers is still withheld if it would give a thin region away.
  Taking its shown regions from it leaves its withheld ones, so those, if there are any, must rest
  on enough panelists together.
- So must the withheld regions that are in no shown area, since they're what's left of the total. If
  they don't, one more area is withheld: the one with the fewest panelists among those that could be
  shown and have a withheld region, the first on a tie. Reach and average audience are judged apart.
- An area may give away a region that was withheld only to hide others, since that rests on enough.
- The sample's sizes are never withheld, since they say nothing of viewing.
- Figures are rounded to whole people, so parts may not add up exactly.

**What's accepted**
- A program has up to ten distinct genres. One that's saved without them has none, even if it had.
- An airing must have ended, be of a program in the catalog, and last at most 24 hours.
- A whole report is refused if an interval names someone who isn't on the panel that day, or if one
  panelist's intervals add up to over 48 hours.
- No tenure starts before the home's consent. That date can't change, and panelists and meters can't
  be dropped from a home, only ended.
- A population's age groups and regions must add up to the same number.
- Only a whole home can withdraw consent and be erased. A person can leave the panel, which keeps
  their earlier viewing.
- A withdrawn home's id gets 409 until its viewing is erased, which takes moments. The store's files
  may hold the old bytes for a day, and backups keep them.
- Only a summary refuses a URL parameter that it doesn't know. Other routes ignore one.
- An admin sees no results without a researcher's or a producer's key.
- The sizes are 366 days in a period, 53 weeks in a weekly question, 50 panelists and 50 meters in a
  home, 30 age groups and 100 regions of 100 million people each, 1 MiB for a log or a report, and
  8 MiB for a question.
