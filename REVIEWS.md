# Reviews

Each describes the program as it was then. The second's bug, and items 9, 12, 13, 15 and 18, have
since been mended. The owner has settled the others as the program answers them.

## 2027-01-08, at c5d687f

**No bug was found.** These were tried on the built server:
- 60 random panels against a separate second-by-second model, in 2,400 questions with areas and 300
  weekly ones. They had birthdays, tenures, missed reports, changed populations, airings across
  midnight, delays of 60 and 61 seconds, a withdrawal and a restart. Every figure, null and 409 agreed.
- Every route with a stranger and each role, malformed areas, the first and last dates, the largest
  numbers, odd titles, and a producer's pages among 25,000 programs of another's.
- Logs of 10,000 programs and reports of 8,000 intervals. A question about 100 days of 120 homes
  took under 2 seconds. Twelve at once stayed right while homes withdrew and meters sent again.
- A kill while meters wrote, which lost none of 3,270 accepted reports, and one just after a
  withdrawal, whose viewing was still erased. Data behind a link works. A table or journal that's
  cut short, or data that another server is using, is refused at the start.

### For the owner to decide

README.md or NOTES.md allows each of these, but each could hurt someone, and each was seen. Unless
another is given, the panel is the areas ticket's: `MIN_PANELISTS=2`, with arctic (100 people), north
(400), west (600) and south (900), and three one-adult homes in each, from a1 to s3.

**Should withholding stop these? Each gives away one person's or one home's viewing.**
1. **One answer, an age group less a region.** The groups are 3-64 (1,750) and 65+ (250), and only
   a1 to a3 and n1 are 65+. The first two homes of each region watch. Nothing is withheld, and 65+
   (217) less arctic (67) is n1 alone.
2. **One answer, reach beside average audience.** a1, n1, n2, w1, w2 and all of south see it all, and
   n3 sees a second. To hide arctic, reach withholds north and shows west (400), but average audience
   withholds west and shows north (267). The total of 1600, less those and south's 900, is a1's 33.
3. **Two answers.** With a1, n1, w1 and all of south watching, the area north + west is 333, and with
   arctic 367. That's NOTES.md's open question, but fixed areas wouldn't close the other ways. Adding
   a program that only a1 saw took a reach from 867 to 900. And two weeks averaged 317 where the
   first alone gave 600, which leaves the second's one viewer.
4. **One home can meet the threshold.** At the default of 30, north's only home has 40 panelists, as
   a care home might, and 30 watch. North shows 750 of 1,000. SPEC.md counts only panelists, but
   NOTES.md's rule 6 says that no reply shows what one home watched. Either count homes too, or
   reword that rule. With a threshold of 5, one family would do.

**Should these figures come with a warning, or not at all?**

5. **One panelist can be nearly all of a figure.** At the default of 30, two regions of 500,000 have 1
   and 100 panelists. The one sees a half-hour program, and 29 others a second of it. Reach is
   withheld, but average audience is 500,081. `GET /sample` does give 4 effective panelists.
6. **A missing log lowers reach silently.** A program on two channels has 600 until the second
   channel's log arrives, and then 867. Nothing lists missing logs.
7. **A break at the period's last midnight makes a long program short.** An hour's film airs a minute
   before it, and the rest is in the next day's log. s1 and s2 see just that minute. Reach and
   average audience are both 600. With one more day in the period, they're null and 10.
8. **Past results can be changed by accident.** With a1, a2, n1, n2, w1, w2 and all of south watching,
   adding a backdated panelist to s1 takes the reach from 1633 to 1408. Its meter, once out of
   service, can still empty its old report, which makes that 1183. Moving s1 to arctic instead
   changes arctic's past reach from 67 to 75.

**Are these wanted?**

9. **One mistyped region stops every result.** A home in `sout` is accepted, and questions about the
   days that it reported get 409 until it's mended. The error names the region, but not the home.
10. **One person can't be erased.** Dropping a panelist gets 409, and ending their tenure keeps their
    viewing. Only the whole home can withdraw.
11. **A removed admin keeps any keys that they issued themselves.** Their researcher's key still gets
    results after a restart without their token.

## 2027-01-08, second review, at dee6f20

**One bug was found.** This review looked where the first didn't, on the built server:
- Times with fractions, offsets and odd spellings, repeated or misspelled JSON fields, repeats under
  an idempotency key, and the pages of each list.
- Data that 9d49f20 saved before a kill, which opens with the same answer. That build then refuses
  the newer data, and leaves it whole.
- 240 thin or lopsided panels, whose totals were made from known weights.
- slow/year.sh, which passes, and a busier year (item 14). Eight questions about that year at once
  were all answered, while meters sent 81,000 reports, none of which waited 0.2 seconds. With too
  little memory, questions got 507 and meters went on. A question stops if its caller hangs up. 101
  homes with a year each were erased in 3 seconds, and inherited nothing when enrolled again.

### Bug: people who saw all of a short program aren't reached, if its times have fractions

**Input.** Take the first review's panel. On 2026-03-02, a1, a2, n1, n2, w1, w2, s1, s2 and s3 watch
tv1 from 11:00:00Z to 13:00:00Z. `news` lasts 90.4 seconds, and tv1's log has it twice:

```json
{"airings": [
  {"program": "news", "showing": "first",
   "start": "2026-03-02T12:00:00.000Z", "end": "2026-03-02T12:01:30.400Z"},
  {"program": "news", "showing": "repeat",
   "start": "2026-03-02T18:00:00.800Z", "end": "2026-03-02T18:01:31.200Z"}]}
```

Ask `POST /audience` for `{"programs": ["news"], "from": "2026-03-02", "to": "2026-03-02"}`.

**The right answer** is a reach of 1633. Both airings are equally long, all nine saw the whole of the
first, and NOTES.md counts "all of a shorter one" toward reach. Its "fractions of a second are
dropped" can excuse a second of viewing, but not the loss of a whole audience. The program does give
1633 without the repeat, or with the repeat from 18:00:00.000 to 18:01:30.400.

**The program gave** `"reach": null`, as if too few had watched, with `program_seconds` 91 and an
average audience of 1615. The producer's summary and weekly reach were null too.
- **It can show a wrong number.** If s1 and s2 watch from 17:00 to 19:00 instead, reach is 600.
- **It needs no repeat.** Air it once, from 12:00:00.800 to 12:01:31.200, and let the nine play all
  of it on demand. From 15:00:00.000 to 15:01:30.400, reach is null. If they start and end 0.7
  seconds later, it's 1633.
- **It's common in a log that's exact to the frame.** 100 random bulletins of 60 to 170 seconds each
  aired three times, starting on random frames, and each panelist saw one whole airing. Reach should
  always be 2000. It was 1333 for 20 of them, and 667 for 23.

### More for the owner to decide

12. **Should reach need every second of a short program?** Even in whole seconds, logging a
    90-second program's repeat as 91 takes the reach above from 1633 to null. That follows the rules,
    so mending the bug may leave it.
13. **Should a part after a break need its `position`?** A half-hour program airs in two halves, and
    the nine see only the first. Average audience is 817. If the log leaves `position` out, it's
    accepted, the program counts as 900 seconds, and average audience doubles to 1633.
14. **Does a year of weekly reach still have to take under 30 seconds?** Its ticket asked that for
    1,500 homes and 50,000 programs, but NOTES.md doesn't record it. slow/year.sh took 11 seconds
    here, with 11 intervals a person a day. With about 35, on 20 channels with breaks and with 30%
    catch-up, it took 31 to 47 on an idle server, and a release build was no faster. `POST /audience`
    for all of that year's programs took 66 to 94 seconds.
15. **May a long question be cut off?** Three questions about that year got 503 "the request was
    interrupted" while meters were writing, each 73 to 81 seconds after a restart, and one with no
    memory limit. The log says that the store ended the read, as it may for a compaction. Other
    restarts didn't show it, and asking again worked. README.md gives a 503 only for lack of memory.
16. **Should a day with no meter in service be listed?** If s3's meter ends on 3 March and its new one
    starts on the 5th, the home is left out of that week. `GET /sample` counts it as left out, but
    `GET /missing-reports` is empty on all seven days, so nothing says which home it is.
17. **Should raking try harder?** It can give up where weights differ only threefold, and not just by
    NOTES.md's "thousands of times". Three regions have 1,000 panelists each, all of one age group
    per region. The second and third also have one of the age group before. The age groups have
    1,001,000, 2,001,000 and 3,000,000 people, and the regions 1,000,000, 2,001,000 and 3,001,000.
    Weights of 1,000, 2,000 and 3,000 fit, but it gets 409. Few real panels are so lopsided.
18. **Should a summary refuse `min_seconds`?** A producer who adds it to the URL gets the usual three
    minutes' reach, with no warning.
