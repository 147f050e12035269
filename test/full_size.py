#!/usr/bin/env python3
"""Runs the built server with a panel of realistic shape, the largest bodies and a stuck meter.

PROGRAM is the server, and PORT a free port. HOMES and DAYS set the panel's size.
"""
import http.client
import json
import os
import subprocess
import time
from concurrent.futures import ProcessPoolExecutor
from datetime import date, datetime, timedelta

PORT = int(os.environ["PORT"])
HOMES = int(os.environ.get("HOMES", 400))
DAYS = [date(2024, 1, 1) + timedelta(i) for i in range(int(os.environ.get("DAYS", 7)))]
PERIOD = {"from": str(DAYS[0]), "to": str(DAYS[-1])}
YEAR = [date(2020, 1, 1) + timedelta(i) for i in range(366)]
WHOLE_YEAR = {"from": str(YEAR[0]), "to": str(YEAR[-1])}
ADMIN = "the-token-of-the-admin"
CHANNELS = ["tv1", "tv2", "tv3"]
REGIONS = {"north": 500_000, "west": 1_500_000, "south": 3_000_000}
AGES = {3: 800_000, 15: 1_900_000, 45: 2_300_000}
GENRES = [f"genre-{i}" for i in range(10)]
BORN = ["2015-06-01", "1995-06-01", "1950-06-01"]
TENURE = {"from": "2020-01-01"}


class Client:
    def __init__(self, token):
        self.headers = {"authorization": f"Bearer {token}", "content-type": "application/json"}
        self.connection = http.client.HTTPConnection("127.0.0.1", PORT, timeout=600)

    def call(self, method, path, body=None, status=200):
        text = None if body is None else json.dumps(body, separators=(",", ":")).encode()
        self.connection.request(method, path, text, self.headers)
        reply = self.connection.getresponse()
        content = reply.read()
        assert reply.status == status, (method, path, reply.status, content[:300])
        return json.loads(content) if content else None

    def put(self, path, body):
        self.call("PUT", path, body, 204)


def key(**grant):
    return Client(ADMIN).call("POST", "/keys", {"label": "test", "grant": grant}, 201)["token"]


def start_server(**more):
    settings = {**os.environ, "ADMIN_TOKENS": f"ada:{ADMIN}", **more}
    with open("server.log", "a") as log:
        server = subprocess.Popen(os.environ["PROGRAM"], env=settings, stdout=subprocess.PIPE, stderr=log)
    assert server.stdout.readline(), "the server didn't start"
    return server


def stretch(day, start, seconds):
    begins = datetime(day.year, day.month, day.day) + timedelta(seconds=start)
    return {"start": f"{begins.isoformat()}Z", "end": f"{(begins + timedelta(seconds=seconds)).isoformat()}Z"}


def watching(panelist, day, start, seconds, channel):
    return {"panelist": panelist, **stretch(day, start, seconds), "source": {"kind": "channel", "channel": channel}}


def enroll(home, region, born, meters):
    Client(ADMIN).put(f"/homes/{home}", {
        "region": region,
        "consented_on": "2020-01-01",
        "panelists": [{"id": f"p{i}", "born": day, "tenure": TENURE} for i, day in enumerate(born)],
        "meters": [{"id": meter, "tenure": TENURE} for meter in meters],
    })


def put_population(day, ages, regions):
    Client(ADMIN).put(f"/populations/{day}", {
        "age_groups": [{"from_age": age, "people": people} for age, people in ages.items()],
        "regions": [{"id": name, "people": people} for name, people in regions.items()],
    })


def ask(programs, period, status=200, **more):
    began = time.monotonic()
    question = {"programs": programs, **period, **more}
    result = Client(key(role="researcher")).call("POST", "/audience", question, status)
    seconds = time.monotonic() - began
    print(f"{len(programs)} programs, {period['from']} to {period['to']}, with {list(more)}: {seconds:.2f} s")
    return result


def ask_weekly(first_day, weeks, **more):
    began = time.monotonic()
    question = {"from": str(first_day), "weeks": weeks, **more}
    result = Client(key(role="researcher")).call("POST", "/weekly-reach", question)
    seconds = time.monotonic() - began
    print(f"{weeks} weeks from {first_day}, with {list(more)}: {seconds:.2f} s")
    return result, seconds


def air_day(day):
    """Each channel airs 48 programs of half an hour."""
    system, programs = Client(ADMIN), []
    for channel in CHANNELS:
        airings = []
        for slot in range(48):
            programs.append(f"{channel}-{day}-{slot}")
            system.put(f"/programs/{programs[-1]}", {"title": "A program", "producer": channel, "genres": GENRES})
            airings.append({"program": programs[-1], "showing": "first", **stretch(day, slot * 1800, 1800)})
        system.put(f"/channels/{channel}/logs/{day}", {"airings": airings})
    return programs


def run_home(number):
    """Everyone watches three hours a day, and part of it on a tablet too. One home in ten misses a day."""
    home = f"h{number}"
    enroll(home, list(REGIONS)[number % 3], BORN[number % 2:], ["tv", "tablet"])
    people = [f"p{i}" for i in range(3 - number % 2)]
    for meter, stretches in [("tv", 9), ("tablet", 2)]:
        device = Client(key(role="meter", home=home, meter=meter))
        for day in DAYS[:-1] if number % 10 == 0 else DAYS:
            device.put(f"/reports/{day}", {"intervals": [
                watching(person, day, 64_800 + 1200 * i, 1200, CHANNELS[(number + i) % 3])
                for person in people for i in range(stretches)
            ]})


def check_panel(programs):
    result = ask(programs, PERIOD)
    # Three hours a day, of three channels' 24, is one second in 24.
    assert result["total"]["reach"] == 5_000_000, result
    assert result["total"]["average_audience"] == round(5_000_000 / 24), result
    assert [group["reach"] for group in result["regions"]] == list(REGIONS.values()), result
    assert [group["reach"] for group in result["age_groups"]] == list(AGES.values()), result
    assert ask([f"tv1-{DAYS[0]}-36"], PERIOD)["total"]["reach"] > 0

    coast = {"group": "coast", "population": 2_000_000, "reach": 2_000_000, "average_audience": round(2_000_000 / 24)}
    assert ask(programs, PERIOD, areas=[{"id": "coast", "regions": ["north", "west"]}]) == {**result, "areas": [coast]}


def repeat_day(day, programs):
    """19 regional channels show ten minutes of each, which in a year makes a million airings."""
    log = {"airings": [
        {"program": program, "showing": "repeat", **stretch(day, 600 * i, 600)} for i, program in enumerate(programs)
    ]}
    for i in range(19):
        Client(ADMIN).put(f"/channels/local-{i}/logs/{day}", log)


def check_weekly_panel(programs):
    """The last week runs past the reports, so it can't be measured."""
    with ProcessPoolExecutor(4) as pool:
        list(pool.map(repeat_day, DAYS, [programs[i:i + 144] for i in range(0, len(programs), 144)]))
    measured = len(DAYS) // 7
    for lists in [{}, {"programs": programs, "genres": GENRES}]:
        result, seconds = ask_weekly(DAYS[0], measured + 1, **lists)
        assert seconds < 30, "a year of weeks is due within 30 seconds"
        assert [week["reach"] for week in result["weeks"]] == [5_000_000] * measured + [None], result
        assert result["total"] == {"weeks": measured, "population": 5_000_000, "reach": 5_000_000, "percent": 100}
        assert [group["reach"] for group in result["regions"]] == list(REGIONS.values()), result
        assert [group["reach"] for group in result["age_groups"]] == list(AGES.values()), result


def check_largest():
    """The most groups, the largest homes, and a log, reports and a question that nearly fill a body."""
    day, system = date(2025, 6, 1), Client(ADMIN)
    regions = {f"r{i}": 30_000_000 for i in range(100)}
    put_population(day, {age: 100_000_000 for age in range(6, 36)}, regions)
    system.put("/programs/clip", {"title": "å" * 200, "producer": "tv1", "genres": ["clip"]})
    system.put(f"/channels/tv1/logs/{day}", {"airings": [
        {"program": "clip", "showing": "first", "position": 20 * i, **stretch(day, 10 * i, 10)} for i in range(8640)
    ]})
    enroll("crowded", "r0", ["2000-01-01"] * 50, [f"m{i}" for i in range(50)])
    for i, region in enumerate(regions):
        enroll(region, region, [f"{2019 - age % 30}-01-01" for age in range(i, i + 50)], ["tv"])
        intervals = [watching(f"p{n % 50}", day, n // 50 * 576, 576, "tv1") for n in range(7500)]
        device = Client(key(role="meter", home=region, meter="tv"))
        for later in range(7):
            device.put(f"/reports/{day + timedelta(later)}", {"intervals": [] if later else intervals})

    one_day = {"from": str(day), "to": str(day)}
    total = ask(["clip"] * 1_000_000, one_day)["total"]
    assert total["reach"] == total["average_audience"] == 3_000_000_000, total
    check_largest_areas(one_day)
    result, _ = ask_weekly(day, 53, genres=["clip"] * 1_000_000)
    assert [group["reach"] for group in result["regions"]] == list(regions.values()), result
    assert [group["percent"] for group in result["age_groups"]] == [100] * 30, result


def areas_of(count, size):
    return [{"id": f"a{i}", "regions": [f"r{i * size + j}" for j in range(size)]} for i in range(count)]


def check_largest_areas(period):
    """The most areas and the largest one, and then bodies that are full of unknown regions."""
    for count, size in [(50, 2), (1, 100)]:
        figures = dict.fromkeys(["population", "reach", "average_audience"], size * 30_000_000)
        rows = ask(["clip"], period, areas=areas_of(count, size))["areas"]
        assert rows == [{"group": f"a{i}", **figures} for i in range(count)], rows
    for count, size, field in [(170_000, 2, "areas[50].regions[0]"), (1, 840_000, "areas[0].regions[100]")]:
        assert ask(["clip"], period, 400, areas=areas_of(count, size))["field"] == field


def send_stuck_day(token, day):
    Client(ADMIN).put(f"/channels/tv1/logs/{day}", {"airings": [
        {"program": program, "showing": "first", **stretch(day, start, 100)}
        for program, start in [("news", 0), ("weather", 100)]
    ]})
    Client(token).put(f"/reports/{day}", {"intervals": [watching("p0", day, 90, 20, "tv1")] * 8000})


def check_stuck_meter():
    """One meter fills each report of a year with the same interval, which spans two programs."""
    put_population(YEAR[0], {3: 3000}, {"north": 3000})
    for program in ["news", "weather"]:
        Client(ADMIN).put(f"/programs/{program}", {"title": "A program", "producer": "tv1"})
    enroll("stuck", "north", ["2000-01-01"] * 30, ["tv"])
    token = key(role="meter", home="stuck", meter="tv")
    with ProcessPoolExecutor(2) as pool:
        list(pool.map(send_stuck_day, [token] * len(YEAR), YEAR))
    Client(token).put(f"/reports/{YEAR[0]}", {"intervals": [
        watching(f"p{i}", YEAR[0], 90, 20, "tv1") for i in range(1, 30)
    ]})

    # Everyone saw 20 of the 200 seconds.
    total = ask(["news", "weather"], WHOLE_YEAR)["total"]
    assert total["average_audience"] == 300, total

    # Everyone was reached in the first of 52 weeks, and only the stuck meter's panelist in the rest.
    total = ask_weekly(YEAR[0], 53, min_seconds=10)[0]["total"]
    assert total["reach"] == round((3000 + 51 * 100) / 52), total


def send_regional_day(token, day):
    system = Client(ADMIN)
    system.put(f"/programs/all-of-{day}", {"title": "A program", "producer": "tv1"})
    log = {"airings": [
        {"program": f"all-of-{day}", "showing": "first", "position": start, **stretch(day, start, 720)}
        for start in range(0, 86_400, 720)
    ]}
    for i in range(24):
        system.put(f"/channels/regional-{i}/logs/{day}", log)
    Client(token).put(f"/reports/{day}", {"intervals": [
        watching(f"p{i}", day, 0, 8640, f"regional-{i % 24}") for i in range(30)
    ]})


def check_many_channels():
    """All that aired in a year on 24 regional channels, which is a million airings."""
    put_population(YEAR[0], {3: 3000}, {"north": 3000})
    enroll("regional", "north", ["2000-01-01"] * 30, ["tv"])
    token = key(role="meter", home="regional", meter="tv")
    with ProcessPoolExecutor(4) as pool:
        list(pool.map(send_regional_day, [token] * len(YEAR), YEAR))

    # Everyone saw a tenth of each day.
    total = ask([f"all-of-{day}" for day in YEAR], WHOLE_YEAR)["total"]
    assert (total["reach"], total["average_audience"]) == (3000, 300), total
    total = ask_weekly(YEAR[0], 53)[0]["total"]
    assert (total["weeks"], total["reach"]) == (52, 3000), total


def main():
    server = start_server()
    try:
        put_population(DAYS[0], AGES, REGIONS)
        with ProcessPoolExecutor(8) as pool:
            programs = [program for aired in pool.map(air_day, DAYS) for program in aired]
            list(pool.map(run_home, range(HOMES)))

        # What was acknowledged is really on the disk.
        server.kill()
        server.wait()
        server = start_server()
        check_panel(programs)
        check_weekly_panel(programs)
        check_largest()
        check_many_channels()

        server.terminate()
        assert server.wait(30) == 0, "the server didn't stop cleanly"

        server = start_server(DATA="stuck", STET_MEMORY="256M")
        check_stuck_meter()
    finally:
        server.kill()


if __name__ == "__main__":
    main()
