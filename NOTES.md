# Notes

## Rules that must always hold
1. A panelist counts once toward reach, however many channels, devices and airings they watched on.
2. Adding a program never lowers reach. Nor does covering more programs lower a weekly reach, or an
   average of it, that both answers show.
3. Viewing is credited only to the part of a program that really aired, and that was on the screen.
4. A home whose meters didn't report is left out before weighting, and the weights of the rest add
   up to the population of every age group and region.
5. No result that rests on too few panelists is shown, or is all that's left when an answer's other
   parts are taken from their total. Each panelist counts once, however many weeks they watched.
6. A producer sees only their own programs. No reply gives a home's reports, or names a home or a
   panelist beside their viewing.
7. Viewing is kept only for homes that consent, and only a home's own meters can report it.
8. A week's reach is what `POST /audience` gives for it, wherever both show it. A week that couldn't
   be measured never counts as nobody watching.
9. Asking for areas changes nothing else in the answer.
10. An area's figure, where it's shown, is the sum of its regions' figures before rounding, to the
    nearest person.
11. Someone who saw all of a program, in one unbroken airing or playing of a second or more, is
    reached, whatever fractions its times have. Someone who saw none of it never is.
12. A refused log or home changes nothing that's stored.
13. An answer never mixes the data of two moments.

## Other rules
These are the ones that neither SPEC.md nor README.md gives.

**Who is trusted**
- Admins and key holders are trusted staff, so a researcher may choose any programs, days and areas.
- An admin sees no results without a researcher's or a producer's key. But they could issue
  themselves one, ask before and after changing a panelist's tenure, and learn what that person
  watched. The keys that an admin issued outlast their own token.

**Matching**
- The seconds that count toward reach needn't be in a row.
- Catch-up has no fixed window. Viewing counts if it took place in the period that's asked about, so
  a period of eight days gives "live plus seven".
- Viewing is live or a repeat, as the log marks the airing, if it's at most 60 seconds behind the
  broadcast. Anything later, and all viewing on demand, is catch-up. A second that's seen in several
  ways counts as live before repeat, and as repeat before catch-up.
- A program's length is the distinct seconds of it in the logs up to the period's last day. Average
  audience is over all of that, so a program that runs past the last midnight, or aired before the
  period, pulls it down.
- Viewing of a channel, a time or a part of a program that no log mentions is kept, and counts for
  nothing until one does, even on demand.
- Two programs on two screens at once both count.
- Results are never final, since a late report, a correction or a withdrawal changes them. Until its
  key is revoked, even a meter that's out of service can replace its old reports. A panelist who's
  added with a past date counts as having watched nothing, until those days' reports are sent again.

**The sample**
- On every day of a period, a home needs a meter in service, and a report from each one that is. A
  home with none in service on some day is left out, but `GET /missing-reports` doesn't list it.
- One sample and one set of weights serve the whole period, whatever programs are asked about.
- A panelist counts only if they were on the panel for the whole period. Their age, and the
  population, are those of its first day. Those below the first age group are left out.
- A home has one region, for all time, so a new one applies to all of its past. One that moves
  should be ended, and enrolled under a new id. Its people then count as new panelists.
- A question gets 409 if no population applies, no home reported, an age group or region has nobody,
  a home that reported is in a region with no total, or the weights can't be fitted. Groups are
  never merged, and weights aren't capped.
- Raking stops after 10,000 rounds. So it can give up on a very lopsided panel that does have a fit,
  even where the weights differ only threefold.

**Weekly reach**
- The catalog's present genres apply to all weeks. An empty list, an unknown program, a genre that
  no program has, or weeks that would run past the year 9999 get 400. A `null` list counts as left
  out.
- Each week has its own population, weights and ages, and catch-up counts in the week when it's
  watched. If no week can be measured, the question gets the first week's 409.
- `percent` is 100 times the mean reach over the mean population.
- Groups are in the first measured week's order. The population's numbers and its regions' order may
  change, but measured weeks with different age groups or regions get 409 `groups_changed`.
- A year of it for 1,500 homes and 50,000 programs is due within 30 seconds, at about eleven
  intervals a person a day.

**Areas**
- Areas aren't stored. If the list is left out or `null`, the reply has no `areas`.
- A region that isn't in the period's population gets 400, unless the question gets 409. Any other
  fault in `areas`, such as a region that doesn't have an id's form, gets 400 even then.

**Withholding**
- Reach rests on the panelists who were reached, and average audience on those who saw any of it,
  whatever their weights. So a large group that hardly watched is withheld, and so is a figure with
  no viewers. For weekly reach, a panelist counts in the group that they were in that week.
- The part that's withheld to hide a thin one is the one in its list with the fewest panelists among
  those that could be shown, the first on a tie. Adding a program can change which that is.
- Taking an area's shown regions from it leaves its withheld ones. So it's shown only if those, if
  there are any, rest on enough panelists together. It may give away a region that was withheld only
  to hide others.
- The withheld regions that are in no shown area must rest on enough too, since they're what's left
  of the total. If they don't, one more area is withheld, chosen as above from those that have a
  withheld region. Reach and average audience are judged apart.
- The sample's sizes are never withheld, since they say nothing of viewing. But where they give the
  weights away, one reach can tell how many panelists of each kind it holds. And a reach that's all
  of a group's population, or nearly, tells of those who weren't reached.
- Figures are rounded to whole people, with halves going up, so parts may not add up exactly.

**What's accepted**
- An airing must have ended, be of a program in the catalog, and last at most 24 hours.
- A whole report is refused if an interval names someone who isn't on the panel that day, or if one
  panelist's intervals add up to over 48 hours.
- No tenure starts before the home's consent. That date can't change, and panelists and meters can't
  be dropped from a home, only ended.
- A population's age groups and regions must add up to the same number.
- Only a whole home can withdraw consent and be erased. A person can leave the panel, which keeps
  their earlier viewing.
- A withdrawn home's id gets 409 until its viewing is erased, which takes moments. The store's files
  may hold the old bytes for a day, and backups keep them.
- Every route but a summary ignores a URL parameter that it doesn't know.
- The sizes are 366 days in a period, 50 panelists and 50 meters in a home, 30 age groups and 100
  regions of 100 million people each, 1 MiB for a log or a report, and 8 MiB for a question.
