# Reviews

## 2027-01-08, at c5d687f

**No bug was found.** These were tried on the built server:
- 60 random panels against a separate second-by-second model, in 2,400 questions with areas and 300
  weekly ones. They had birthdays, tenures, missed reports, changed populations, airings across
  midnight, delays of 60 and 61 seconds, a withdrawal and a restart. Every figure, null and 409 agreed.
- Every route with a stranger and each role, malformed areas, the first and last dates, the largest
  numbers, odd titles, and a producer's pages among 25,000 programs of another's.
- Logs of 10,000 programs and reports of 8,000 intervals. A question about 100 days of 120 homes
  took under 2 seconds. Twelve at once stayed right while homes withdrew and meters sent again.
- A kill while meters wrote, which lost none of 3,270 accepted reports, and one just after a
  withdrawal, whose viewing was still erased. Data behind a link works. A table or journal that's
  cut short, or data that another server is using, is refused at the start.

### For the owner to decide

README.md or NOTES.md allows each of these, but each could hurt someone, and each was seen. Unless
another is given, the panel is the areas ticket's: `MIN_PANELISTS=2`, with arctic (100 people), north
(400), west (600) and south (900), and three one-adult homes in each, from a1 to s3.

**Should withholding stop these? Each gives away one person's or one home's viewing.**
1. **One answer, an age group less a region.** The groups are 3-64 (1,750) and 65+ (250), and only
   a1 to a3 and n1 are 65+. The first two homes of each region watch. Nothing is withheld, and 65+
   (217) less arctic (67) is n1 alone.
2. **One answer, reach beside average audience.** a1, n1, n2, w1, w2 and all of south see it all, and
   n3 sees a second. To hide arctic, reach withholds north and shows west (400), but average audience
   withholds west and shows north (267). The total of 1600, less those and south's 900, is a1's 33.
3. **Two answers.** With a1, n1, w1 and all of south watching, the area north + west is 333, and with
   arctic 367. That's NOTES.md's open question, but fixed areas wouldn't close the other ways. Adding
   a program that only a1 saw took a reach from 867 to 900. And two weeks averaged 317 where the
   first alone gave 600, which leaves the second's one viewer.
4. **One home can meet the threshold.** At the default of 30, north's only home has 40 panelists, as
   a care home might, and 30 watch. North shows 750 of 1,000. SPEC.md counts only panelists, but
   NOTES.md's rule 6 says that no reply shows what one home watched. Either count homes too, or
   reword that rule. With a threshold of 5, one family would do.

**Should these figures come with a warning, or not at all?**

5. **One panelist can be nearly all of a figure.** At the default of 30, two regions of 500,000 have 1
   and 100 panelists. The one sees a half-hour program, and 29 others a second of it. Reach is
   withheld, but average audience is 500,081. `GET /sample` does give 4 effective panelists.
6. **A missing log lowers reach silently.** A program on two channels has 600 until the second
   channel's log arrives, and then 867. Nothing lists missing logs.
7. **A break at the period's last midnight makes a long program short.** An hour's film airs a minute
   before it, and the rest is in the next day's log. s1 and s2 see just that minute. Reach and
   average audience are both 600. With one more day in the period, they're null and 10.
8. **Past results can be changed by accident.** With a1, a2, n1, n2, w1, w2 and all of south watching,
   adding a backdated panelist to s1 takes the reach from 1633 to 1408. Its meter, once out of
   service, can still empty its old report, which makes that 1183. Moving s1 to arctic instead
   changes arctic's past reach from 67 to 75.

**Are these wanted?**

9. **One mistyped region stops every result.** A home in `sout` is accepted, and questions about the
   days that it reported get 409 until it's mended. The error names the region, but not the home.
10. **One person can't be erased.** Dropping a panelist gets 409, and ending their tenure keeps their
    viewing. Only the whole home can withdraw.
11. **A removed admin keeps any keys that they issued themselves.** Their researcher's key still gets
    results after a restart without their token.
