# Broadcast Audience Reach

An HTTP service that matches a volunteer panel's viewing to what really aired. It weights the panel
to the population by age group and region, and gives reach and average audience for any set of
programs, across live, repeat and catch-up viewing. It also gives average weekly reach over as much
as a year, by genre. NOTES.md has the finer rules.

## Running it

    stet build
    ADMIN_TOKENS=ada:a-long-random-secret MIN_PANELISTS=2 tmp/main

| Setting | Meaning |
|-|-|
| `ADMIN_TOKENS` | Required. The admins, as `name:token` pairs with commas between them |
| `MIN_PANELISTS` | A figure that rests on fewer is withheld. The default is 30, and 2 is only for trying it out |
| `HOST`, `PORT`, `DATA` | Where it listens and keeps its data: 127.0.0.1, 8080 and `data` |
| `HOSTS` | The host names that it's called by, once it's deployed |
| `STET_MEMORY` | The most memory that it may use, such as `4G`. The default is all there is. A question about a million airings takes 0.5 GB, and gets 507 or 503 if there's no room |

This measures one program with a panel of one home. Ann sees all of it live, and Bo half of it.

```sh
call() { curl -s -X "$2" "127.0.0.1:8080$3" -H "authorization: Bearer $1" --json "$4"; }
admin=a-long-random-secret
key() { call $admin POST /keys "{\"label\":\"demo\",\"grant\":$1}" | sed 's/.*"token":"\([^"]*\)".*/\1/'; }

call $admin PUT /populations/2026-01-01 '{"age_groups": [{"from_age": 3, "people": 1000}],
  "regions": [{"id": "north", "people": 1000}]}'
call $admin PUT /homes/h1 '{"region": "north", "consented_on": "2026-01-01",
  "panelists": [{"id": "ann", "born": "1980-05-17", "tenure": {"from": "2026-01-01"}},
                {"id": "bo", "born": "2012-12-13", "tenure": {"from": "2026-01-01"}}],
  "meters": [{"id": "tv", "tenure": {"from": "2026-01-01"}}]}'

playout=$(key '{"role": "playout"}')
call $playout PUT /programs/news '{"title": "The News", "producer": "newsroom"}'
call $playout PUT /channels/tv1/logs/2026-03-02 '{"airings": [{"program": "news",
  "showing": "first", "start": "2026-03-02T19:00:00+01:00", "end": "2026-03-02T19:30:00+01:00"}]}'

meter=$(key '{"role": "meter", "home": "h1", "meter": "tv"}')
call $meter PUT /reports/2026-03-02 '{"intervals": [
  {"panelist": "ann", "start": "2026-03-02T17:50:00Z", "end": "2026-03-02T19:00:00Z",
   "source": {"kind": "channel", "channel": "tv1"}},
  {"panelist": "bo", "start": "2026-03-02T18:15:00Z", "end": "2026-03-02T19:00:00Z",
   "source": {"kind": "channel", "channel": "tv1"}}]}'

call $(key '{"role": "researcher"}') POST /audience \
  '{"programs": ["news"], "from": "2026-03-02", "to": "2026-03-02"}'
```
```json
{"total": {"program_seconds": 1800, "population": 1000, "reach": 1000, "average_audience": 750,
           "average_by_mode": {"live": 750, "repeat": 0, "catch_up": 0}},
 "age_groups": [{"group": "3+", "population": 1000, "reach": 1000, "average_audience": 750}],
 "regions": [{"group": "north", "population": 1000, "reach": 1000, "average_audience": 750}]}
```

**Reach** is the people who saw enough of one of the programs. **Average audience** is the people
who saw their average second. A figure that's withheld is `null`.

Enough is `min_seconds`, which is usually 180, or the program's length less two seconds if that's
smaller, but always at least one second. The two seconds allow for clocks that disagree, and for
dropped fractions. If one airing of a short program is logged more than two seconds longer than
another, those who saw only the shorter one aren't reached.

### Areas

Regions that are too thin alone can be shown together. `POST /audience` takes an optional list such
as `"areas": [{"id": "far-north", "regions": ["north", "arctic"]}]`, where each area has two or more
regions, and none is named twice. The reply then also has them, in the order asked:

```json
"areas": [{"group": "far-north", "population": 500, "reach": 333, "average_audience": 333}]
```

An area's viewers count together toward the threshold. But even a large area is withheld if it would
give a thin region away. That can happen if it joins one thin region to regions that are shown, or if
it leaves a thin region as all that's missing from the total. So put the withheld regions together.

### Weekly reach

A long period keeps few homes, since each has to report on every day of it. `POST /weekly-reach`
instead measures each week on its own sample, and averages the weeks. It takes `from`, `weeks` (1 to
53), and optionally `programs`, `genres` and `min_seconds`. It covers the listed programs and all
that have a listed genre, or with neither list the whole catalog. With enough reports,
`{"from": "2026-03-02", "weeks": 3, "genres": ["news"]}` gets a reply such as this:

```json
{"weeks": [{"from": "2026-03-02", "panelists": 5, "reach": 1000, "error": null},
           {"from": "2026-03-09", "panelists": 5, "reach": 800, "error": null},
           {"from": "2026-03-16", "panelists": null, "reach": null, "error": "no_sample"}],
 "total": {"weeks": 2, "population": 1300, "reach": 900, "percent": 69.2},
 "age_groups": [{"group": "3+", "population": 1300, "reach": 900, "percent": 69.2}],
 "regions": [{"group": "north", "population": 400, "reach": 300, "percent": 75.0},
             {"group": "south", "population": 900, "reach": 600, "percent": 66.7}]}
```

A week that can't be measured has an `error`, and is left out of the averages. An average rests on
the different panelists who were reached in any week, so a group that's too thin in each week may
still be shown.

### Long questions

A question about a busy year can take a minute or more. Its answer comes from the data as it stood
at one moment, and meters don't wait for it. If the store cuts it off to tidy its files, as it may
a minute or so after a restart, it starts over by itself on the newest data, and so takes longer.

It can still be interrupted, with a 503 or a 504 or no reply, if the server stops, if other requests
leave it too little memory, or if it isn't answered in ten minutes, as when many long ones are asked
at once. Then ask again.

## Routes

| Who | Route | What it does |
|-|-|-|
| Admin | `POST /keys`, `GET /keys`, `DELETE /keys/:id` | Issues, lists and revokes keys. A producer's grant is `{"role": "producer", "producer": "newsroom"}` |
| Admin | `PUT`, `GET`, `DELETE /populations/:day` | The totals that apply from that day on |
| Admin | `PUT`, `GET /homes/:home`, `GET /homes` | Enrolls or amends a home. A tenure may have a last day, `to` |
| Admin | `DELETE /homes/:home` | Withdraws a home's consent, and erases its viewing |
| Admin | `GET /missing-reports/:day` | The meters that haven't reported |
| Playout, admin | `PUT /programs/:program` | Adds or amends a program, which may have up to ten `genres` |
| Playout, admin | `PUT /channels/:channel/logs/:day` | The airings that began on that day. `showing` is `first` or `repeat`, and `position` is the second of the program that an airing starts at, as after a break |
| Meter | `PUT /reports/:day` | All that it saw on a day that's over, even if that's nothing |
| Researcher | `POST /audience` | Results for `programs`, from viewing on the days `from` to `to`. `min_seconds` replaces the three minutes, and `areas` adds rows for several regions together |
| Researcher | `POST /weekly-reach` | Each week's reach, and its average in all and by age group and region |
| Researcher | `GET /sample?from=&to=` | How many homes and panelists count in that period |
| Producer | `GET /programs/:program/summary?from=&to=` | The `total` for one of their own programs, with the usual three minutes for reach. Any other parameter gets 400 |
| All but meters | `GET /programs` | The catalog, with each program's genres. A producer sees only their own |
| Anyone | `GET /healthz` | Whether it's ready |

A PUT replaces what was there, so it's safe to repeat. An interval's `source` is a channel, with
`delay_seconds` if it was watched behind the broadcast, or
`{"kind": "on_demand", "program": "news", "position": 0}`. A pause or a skip starts a new interval.
Days are in UTC, and a meter splits its intervals at midnight. Ids are 1 to 64 of `a-z`, `0-9`, `-`
and `_`. A list takes `limit` and `cursor`, and gives `items` and the `next` cursor. An error has
`error`, `message` and often `field`.

If a log has several `first` airings of a program, each but the earliest has to give its `position`,
even if that's 0. Otherwise the log gets 400, with the first airing at fault as its `field`.
A `null` counts as left out, and elsewhere that means 0. Breaks in repeats, or between two logs,
aren't checked. A missing `position` there can shorten the program, and inflate its average audience.

A home gets 400 if no stored population, of any date, has its `region`. It's accepted anyway while
no population is stored, or if it already has that region.

## How far it's checked

**Proved,** from the stored rows to the figures of any question that gets an answer:
- **The sample** has each panelist who counts, once, in their own age group and region, and nobody
  from a home whose meters didn't all report. It uses the population of the period's first day.
- **A panelist is credited** with just the seconds of each program that aired and were on their
  screen during the period, on a channel at any delay or on demand. Each second counts once, as live,
  a repeat or catch-up, on however many channels and devices it was seen.
- **Reach** is the rounded sum of the weights of those who saw enough of one of the programs. Enough
  is `min_seconds`, or all but two seconds of what has aired of it, and never under a second.
- **Someone who saw all of a program is reached,** whatever fractions the times had. That's for one
  airing or playing of a second or more, in one interval, if all of the program is in the logs and
  no airing ran over a second past its end. Someone who's credited with no second is never reached.
- **Average audience** is the weighted seconds over the programs' length, rounded. It's never more
  than the people that the panelists stand for. Its live, repeat and catch-up parts add up to within
  one person of it.
- **Adding programs** to a question never gets it refused for want of a sample, and never lowers the
  total reach or has it withheld. Nor does it lower a group's reach, where both answers show that.
- **A figure is withheld** if it rests on too few panelists. But if an average audience is shown, and
  nobody watched live, say, that part of it is 0.
- **One more is withheld to hide it,** in the same list, if any there rests on enough. The lists are
  the age groups, the regions, and live, repeat and catch-up. Nothing else in them is withheld.
- **A producer's summary,** or its refusal, doesn't depend on any other program or its airings, and
  another's program is refused just as a missing one is. That says nothing of how long a reply
  takes.

**Proved of areas,** in the same way:
- **Asking for them** changes nothing else in the answer.
- **Well-formed areas are refused** just if an id or a region is repeated, or a region isn't in the
  population. A question that would get 409 still does with an unknown region.
- **An area's figure** is the sum of its regions' before rounding, to the nearest person, and its
  population is the sum of theirs. Adding programs never lowers a reach that both answers show.
- **An area is withheld** just if it rests on too few panelists, or if showing it would let a reader
  work out, by subtracting, some withheld regions that rest on too few.
- **Adding and subtracting** the reach of one answer's total, regions and areas never leaves regions
  that rest on too few panelists together. The same goes for their average audience.

**Proved of weekly reach,** in the same way:
- **A question covers** just the listed programs and those with a listed genre, or with neither list
  the whole catalog. Its weeks are seven days each, starting on `from`.
- **Each week** shows the reach that `POST /audience` gives for those days, unless it's withheld. It
  has an error, and counts in no average, just if that route would give 409.
- **The averages** are plain means over the measured weeks, withheld or not, rounded only at the
  end. Once its fields are accepted, a question is refused just if no week can be measured, or the
  measured weeks have different groups.
- **Covering more programs** never gets it refused for want of a sample, and never lowers a reach
  that both answers show.
- **An average is withheld** if it rests on too few different panelists, and its percent with it.
  One more week, age group or region is withheld to hide a thin one, as above. If too few panelists
  were ever reached, no reach is shown at all.

**Proved of what's sent in:**
- An accepted report or log has just what was sent, in whole seconds, and a report has only its own
  day's viewing.
- No report is saved for a day before the home's consent, and no two of a home's panelists share an id.
- While any population is stored, no home is enrolled in or moved to a region that none of them has.

**Where these proofs stop:**
- **A withheld figure can often still be worked out,** even one person's viewing. That can be done by
  subtracting two answers. Sometimes one answer is enough, by setting its age groups against its
  regions, or its reach against its average audience.
- **"Too few" only counts heads.** They may all be of one home, and someone who's enrolled twice counts
  twice. One second of viewing makes a head count for average audience, so a figure that's shown may
  be nearly all one panelist's.
- **"Aired" means that it's in a log,** up to the period's last day. A missing log gives no warning,
  and a program that resumes after that day counts as a shorter one.
- **The weights are taken as they come.** That they add up to the population is checked on every
  call. That they're the ones that raking should find is only tested.

The proofs take the store's word for how its tables work, and assume that memory and time don't run
out. src/measuring.stet says what a measurement means, src/results.stet and src/weekly_results.stet
what's shown of it, and src/promises.stet how two answers compare. Areas are in
src/area_results.stet, and what sums can be done with them in src/area_promises.stet.

**Checked by the compiler:** only src/diaries.stet can read a report's intervals, and only the
modules that answer researchers and producers can have them measured. package.stet has those limits.
They don't stop a module from comparing whole reports, as to see whether one is empty. A question's
work is given one state, and can't ask the store for another.

**Checked on every call:** the weights of each age group and region add up to within half a person
of its total, or the question is refused. A question also ends with a 500, and no wrong figure, if
stored airings overlap, a home's panelists share an id, or a report that's due wasn't read. Every
change is checked too: airings on a channel don't overlap, a report is saved only by its own meter,
a home keeps its history, a program has at most ten distinct genres, and a withdrawn home's keys go
with it.

**Only tested:**
- That a fair request is accepted, that raking finds weights and which ones, that the extra part
  or area that's withheld is the smallest, and the counts of `GET /sample`. Random panels of three
  age groups and three regions are compared with a second-by-second model, and their weekly reach
  with a plain one. Areas are tried on up to seven regions, against a reader who subtracts.
- Which error a refused area, week or weekly question gets, and that an unknown genre is refused.
- That a break without its `position` is refused, and so is a summary's unknown parameter. That a
  refused log or home changes nothing, and that just missing a program never credits a second of it.
- That a question starts over when the store cuts it off, and that meters don't wait for it.
- The way in and out: who may call each route, reading a question and `MIN_PANELISTS`, the age
  groups' order and names, saving a body under the right key, and writing JSON.
- That a producer's catalog says nothing of others' programs, and that the replies to admins,
  playout and meters don't depend on what a home watched. Each test changes the secret, and compares
  replies.
- That a meter that repeats itself doesn't use up a question's memory.
- Erasure, and what survives crashes and disk faults.

test/full_size.py runs the built server with the largest bodies, a million airings and a stuck
meter. slow/year.sh gives it a year of 1,500 homes, which took 0.5 GB of disk, and 4 seconds to
answer for all 52,704 programs. Their weekly reach took 6 seconds, with each on 20 channels.
slow/busy_year.py has 35 intervals a person a day, and asks about the year just after a restart,
while meters write. Each question took about a minute.
