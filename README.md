# Broadcast Audience Reach

This HTTP service tells a public broadcaster how many people its programs reach, in every age group
and region. Meters in a panel of volunteer homes report what was watched, and the playout system
reports what really aired. The service matches the two, and weights the panel to the population.
Researchers can then ask for the audience of any set of programs, across live, repeat and catch-up
viewing, and producers can see their own. NOTES.md has the finer rules.

## Running it

Build the server and start it. It keeps running until you press Ctrl-C.

```sh
stet build
ADMIN_TOKENS=ada:a-long-random-secret MIN_PANELISTS=2 tmp/main
```

Once it's listening, run these calls in a second terminal. They need curl 7.82 or later. They enroll
one home, log one program, report that Ann saw all of it live and Bo half of it, and ask for its
audience.

```sh
call() { curl -s -X "$2" "127.0.0.1:8080$3" -H "authorization: Bearer $1" --json "$4"; }
admin=a-long-random-secret
key() { call $admin POST /keys "{\"label\":\"demo\",\"grant\":$1}" | sed 's/.*"token":"\([^"]*\)".*/\1/'; }

call $admin PUT /populations/2026-01-01 '{"age_groups": [{"from_age": 3, "people": 1000}],
  "regions": [{"id": "north", "people": 1000}]}'
call $admin PUT /homes/h1 '{"region": "north", "consented_on": "2026-01-01",
  "panelists": [{"id": "ann", "born": "1980-05-17", "tenure": {"from": "2026-01-01"}},
                {"id": "bo", "born": "2012-12-13", "tenure": {"from": "2026-01-01"}}],
  "meters": [{"id": "tv", "tenure": {"from": "2026-01-01"}}]}'

playout=$(key '{"role": "playout"}')
call $playout PUT /programs/news '{"title": "The News", "producer": "newsroom"}'
call $playout PUT /channels/tv1/logs/2026-03-02 '{"airings": [{"program": "news",
  "showing": "first", "start": "2026-03-02T19:00:00+01:00", "end": "2026-03-02T19:30:00+01:00"}]}'

meter=$(key '{"role": "meter", "home": "h1", "meter": "tv"}')
call $meter PUT /reports/2026-03-02 '{"intervals": [
  {"panelist": "ann", "start": "2026-03-02T17:50:00Z", "end": "2026-03-02T19:00:00Z",
   "source": {"kind": "channel", "channel": "tv1"}},
  {"panelist": "bo", "start": "2026-03-02T18:15:00Z", "end": "2026-03-02T19:00:00Z",
   "source": {"kind": "channel", "channel": "tv1"}}]}'

call $(key '{"role": "researcher"}') POST /audience \
  '{"programs": ["news"], "from": "2026-03-02", "to": "2026-03-02"}'
```

Only the last call prints anything. This is its reply, with line breaks added:

```json
{"total": {"program_seconds": 1800, "population": 1000, "reach": 1000, "average_audience": 750,
           "average_by_mode": {"live": 750, "repeat": 0, "catch_up": 0}},
 "age_groups": [{"group": "3+", "population": 1000, "reach": 1000, "average_audience": 750}],
 "regions": [{"group": "north", "population": 1000, "reach": 1000, "average_audience": 750}]}
```

The server reads these settings from its environment.

| Setting | Meaning |
|-|-|
| `ADMIN_TOKENS` | The admins, as `name:token` pairs with commas between them. It has to be set |
| `MIN_PANELISTS` | A figure that rests on fewer is withheld. The default is 30, and 2 is only for trying it out |
| `HOST`, `PORT`, `DATA` | Where it listens and keeps its data: 127.0.0.1, 8080 and `data` |
| `HOSTS` | The host names that it's called by, once it's deployed |
| `STET_MEMORY` | The most memory that it may use, such as `4G`. The default is all there is. A question about a million airings takes 0.5 GB, and gets 507 or 503 if there's no room |

## What the figures mean

**Reach** is the people who saw enough of one of the programs. **Average audience** is the people
who saw their average second. Each second of a program counts once for a panelist, however often and
on however many channels and devices they saw it.

Enough is `min_seconds`, which is usually 180, or the program's length less two seconds if that's
smaller, but always at least one second. The two seconds allow for clocks that disagree, and for
the fractions of a second that are dropped from every time. If one airing of a short program is
logged more than two seconds longer than another, those who saw only the shorter one aren't reached.

A figure that rests on too few panelists is withheld, and sent as `null`. It could be found by
taking the rest of its list from the total, so one more is withheld with it, if any there rests on
enough. The lists are the age groups, the regions, the measured weeks, and live, repeat and
catch-up. But if an average audience is shown and nobody watched live, say, that part is 0 and needs
no hiding.

### Areas

Regions that are too thin alone can be shown together. `POST /audience` takes an optional list such
as `"areas": [{"id": "far-north", "regions": ["north", "arctic"]}]`, where each area has its own id
and two or more regions, and none is named twice. The reply then also has them, in the order asked:

```json
"areas": [{"group": "far-north", "population": 500, "reach": 333, "average_audience": 333}]
```

An area's viewers count together toward the threshold. But even a large area is withheld if it would
give a thin region away. That can happen if it joins one thin region to regions that are shown, or
if it leaves a thin region as all that's missing from the total. So put the withheld regions
together.

### Weekly reach

A long period keeps few homes, since each has to report on every day of it. `POST /weekly-reach`
instead measures each week on its own sample, and averages the weeks. It takes `from`, `weeks` (1 to
53), and optionally `programs`, `genres` and `min_seconds`. The weeks are seven days each, starting
on `from`. It covers the listed programs and all that have a listed genre, or with neither list the
whole catalog. With a larger panel than the one above,
`{"from": "2026-03-02", "weeks": 3, "genres": ["news"]}` gets a reply such as this:

```json
{"weeks": [{"from": "2026-03-02", "panelists": 5, "reach": 1000, "error": null},
           {"from": "2026-03-09", "panelists": 5, "reach": 800, "error": null},
           {"from": "2026-03-16", "panelists": null, "reach": null, "error": "no_sample"}],
 "total": {"weeks": 2, "population": 1300, "reach": 900, "percent": 69.2},
 "age_groups": [{"group": "3+", "population": 1300, "reach": 900, "percent": 69.2}],
 "regions": [{"group": "north", "population": 400, "reach": 300, "percent": 75.0},
             {"group": "south", "population": 900, "reach": 600, "percent": 66.7}]}
```

A week that `POST /audience` would refuse with 409 has that `error`, and is left out of the
averages. Those are plain means of the other weeks, withheld or not, and are rounded only at the
end. An average rests on the different panelists who were reached in any week, so a group that's too
thin in each week may still be shown. If its `reach` is withheld, so is its `percent`.

### Long questions

A question about a busy year can take a minute or more. Its answer comes from the data as it stood
at one moment, and meters don't wait for it. If the store cuts it off to tidy its files, as it may
a minute or so after a restart, it starts over by itself on the newest data, and so takes longer.

It can still be interrupted, with a 503 or a 504 or no reply, if the server stops, if other requests
leave it too little memory, or if it isn't answered in ten minutes, as when many long ones are asked
at once. Then ask again.

## Routes

| Who | Route | What it does |
|-|-|-|
| Admin | `POST /keys`, `GET /keys`, `DELETE /keys/:id` | Issues, lists and revokes keys. A producer's grant is `{"role": "producer", "producer": "newsroom"}` |
| Admin | `PUT`, `GET`, `DELETE /populations/:day` | The totals that apply from that day on |
| Admin | `PUT`, `GET /homes/:home`, `GET /homes` | Enrolls or amends a home. A tenure may have a last day, `to` |
| Admin | `DELETE /homes/:home` | Withdraws a home's consent, and erases its viewing |
| Admin | `GET /missing-reports/:day` | The meters that haven't reported |
| Playout, admin | `PUT /programs/:program` | Adds or amends a program, which may have up to ten distinct `genres` |
| Playout, admin | `PUT /channels/:channel/logs/:day` | The airings that began on that day. `showing` is `first` or `repeat`, and `position` is the second of the program that an airing starts at, as after a break |
| Meter | `PUT /reports/:day` | All that it saw on a day that's over, even if that's nothing |
| Researcher | `POST /audience` | Results for `programs`, from viewing on the days `from` to `to`. `min_seconds` replaces the three minutes, and `areas` adds rows for several regions together |
| Researcher | `POST /weekly-reach` | Each week's reach, and its average in all and by age group and region |
| Researcher | `GET /sample?from=&to=` | How many homes and panelists count in that period |
| Producer | `GET /programs/:program/summary?from=&to=` | The `total` for one of their own programs, with the usual three minutes for reach. Any other parameter gets 400 |
| All but meters | `GET /programs` | The catalog, with each program's genres. A producer sees only their own |
| Anyone | `GET /healthz` | Whether it's ready |

A PUT replaces what was there, so it's safe to repeat. An interval's `source` is a channel, with
`delay_seconds` if it was watched behind the broadcast, or
`{"kind": "on_demand", "program": "news", "position": 0}`. A pause or a skip starts a new interval.
Days are in UTC, and a meter splits its intervals at midnight. Ids are 1 to 64 of `a-z`, `0-9`, `-`
and `_`. A list takes `limit` and `cursor`, and gives `items` and the `next` cursor. An error has
`error`, `message` and often `field`.

If a log has several `first` airings of a program, each but the earliest has to give its `position`,
even if that's 0. Otherwise the log gets 400, with the first airing at fault as its `field`. A
`null` counts as left out, and elsewhere that means 0. Breaks in repeats, or between two logs,
aren't checked. A missing `position` there can shorten the program, and inflate its average
audience.

A home gets 400 if no stored population, of any date, has its `region`. It's accepted anyway while
no population is stored, or if it already has that region.

## How far it's checked

`stet prove --thorough` proves the claims, and `stet test --thorough --scripts` runs the tests.

**These are proved,** from the stored rows to the figures of any question that gets an answer:
- The sample has each panelist who counts, once and in their own groups, and nobody from a home
  whose meters didn't all report. Each is credited with just the seconds that aired and were on
  their screen.
- Reach, average audience and weekly reach are as defined above, to the nearest person. A week has
  the reach that `POST /audience` gives it, and an area is the sum of its regions before rounding.
  The modes add up to within one person of their total, which is never more than the people that the
  panelists stand for. Asking for areas changes nothing else.
- Someone who's credited with no second is never reached. Someone who saw all of a program is, if
  they saw one airing or playing of a second or more in one interval, all of the program is in the
  logs, and no airing ran over a second past its end.
- Adding programs never gets a question refused for want of a sample, and never lowers a reach that
  both answers show. Nor does it get the total reach of `POST /audience` withheld.
- Once their fields are accepted, areas are refused just for a repeated id or a repeated or unknown
  region, and weeks just if none can be measured or their groups differ.
- Figures are withheld as described above, and no others are. No adding or subtracting of one
  figure's total, regions and areas in one answer leaves regions that rest on too few panelists
  together.
- A producer's summary, or its refusal, doesn't depend on other programs, apart from how long it
  takes. Another's program is refused just as a missing one is.
- An accepted report or log has just what was sent, in whole seconds, and a report has only its own
  day's viewing. No route saves a report from before the home's consent, gives two of a home's
  panelists one id, or newly puts a home in a region that no population has, while any is stored.

**The proofs stop here:**
- Withholding guards one answer at a time, so a withheld figure can often still be worked out, even
  one person's viewing. Two answers can be subtracted, and sometimes one is enough, by setting its
  age groups against its regions, or its reach against its average audience.
- "Too few" only counts heads. They may all be of one home, and someone who's enrolled twice counts
  twice. One second makes a head count for average audience, so a figure may be nearly all one
  person's.
- "Aired" means that it's in a log, up to the period's last day. A missing log gives no warning, and
  a program that resumes after that day counts as a shorter one.
- They take the weights as they come and the store's word for how its tables work, and assume that
  memory and time don't run out.

**Some rules are checked on every call instead.** A question is refused unless the weights of each
age group and region add up to within half a person of its total. It gets 500, and no wrong figure,
if stored airings overlap, panelists share an id or a report that's due wasn't read. A change is
refused if it breaks a rule in src/state_rules.stet, such as that only a meter itself saves its
report. The compiler checks the limits in package.stet, such as that only src/diaries.stet reads a
report's intervals, though other modules can still compare whole reports.

**The rest is only tested.** That includes which weights raking finds, that the extra figure that's
withheld is the smallest, and the counts of `GET /sample`. It also includes who may call each route,
reading requests and writing replies, the other refusals, which error each gets, the age groups'
names, that no other reply gives viewing or another's programs away, starting a question over,
erasure, and crashes. Random panels are compared with slow models, and test/full_size.py gives the
built server the largest bodies. The scripts in slow/, which are run by hand, give it a year of
1,500 homes. That takes 0.5 GB of disk and seconds for each question, or about a minute at 35
intervals a person a day.

## Finding your way in src/

measuring.stet says what a measurement means, and results.stet and weekly_results.stet say what's
shown of it. A claim about one function is at the top of that function. The wider ones are in
promises.stet and the files that end in _promises.stet, and every lemma is in proofs/. A test of the
server starts from the helpers in scenes.tests, and often from a panel in panels.tests.
