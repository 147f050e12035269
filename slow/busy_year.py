#!/usr/bin/env python3
"""Asks about a busy year just after a restart, while meters write. Each question takes about a minute.

Run it in an empty folder, with the built server's path in PROGRAM and a free port in PORT.
"""
import random
import sys
import time
from concurrent.futures import ProcessPoolExecutor
from multiprocessing import Manager
from pathlib import Path

sys.path.insert(0, str(Path(__file__).resolve().parent.parent / "test"))
from full_size import (
    ADMIN, AGES, BORN, REGIONS, YEAR, Client, ask, enroll, key, put_population, start_server, stretch, watching,
)

HOMES = 1500
DAYS = YEAR[:364]
PERIOD = {"from": str(DAYS[0]), "to": str(DAYS[-1])}
CHANNELS = [f"tv{i}" for i in range(20)]


def programs_of(day):
    return [f"{day}-{i}" for i in range(140)]


def air_day(day):
    """Each channel airs 48 of the day's half-hour programs, in two parts each."""
    system, programs = Client(ADMIN), programs_of(day)
    for program in programs:
        system.put(f"/programs/{program}", {"title": "A program", "producer": "tv1"})
    for number, channel in enumerate(CHANNELS):
        system.put(f"/channels/{channel}/logs/{day}", {"airings": [
            {
                "program": programs[(48 * number + i // 2) % 140], "showing": "first" if number < 3 else "repeat",
                "position": 900 * (i % 2), **stretch(day, 900 * i, 900),
            } for i in range(96)
        ]})


def report_of(number, day):
    """35 intervals for each person, of which 30% are catch-up. It's the same each time."""
    rng, intervals = random.Random(f"{number} {day}"), []
    for person in range(3 - number % 2):
        for i in range(35):
            interval = watching(f"p{person}", day, 21_600 + 1800 * i, rng.randrange(60, 1200), rng.choice(CHANNELS))
            kind = rng.random()
            if kind < 0.15:
                interval["source"]["delay_seconds"] = rng.randrange(61, 7 * 86_400)
            elif kind < 0.3:
                interval["source"] = {"kind": "on_demand", "program": f"{day}-{rng.randrange(140)}", "position": 0}
            intervals.append(interval)
    return {"intervals": intervals}


def run_home(number):
    enroll(f"h{number}", list(REGIONS)[number % 3], BORN[number % 2:], ["tv"])
    meter = Client(key(role="meter", home=f"h{number}", meter="tv"))
    for day in DAYS:
        meter.put(f"/reports/{day}", report_of(number, day))


def send_again(first_home, stop):
    """Sends old reports unchanged until it's stopped, and returns the longest that one took."""
    number, longest = first_home, 0
    while not stop.is_set():
        meter = Client(key(role="meter", home=f"h{number}", meter="tv"))
        for day in DAYS:
            report, began = report_of(number, day), time.monotonic()
            meter.put(f"/reports/{day}", report)
            longest = max(longest, time.monotonic() - began)
        number = (number + 97) % HOMES
    return longest


def check_questions(programs, expected):
    """The store compacts itself about a minute after a start, and cuts off the read that's running."""
    began = time.monotonic()
    with Manager() as manager, ProcessPoolExecutor(2) as pool:
        stop = manager.Event()
        senders = [pool.submit(send_again, first_home, stop) for first_home in [0, HOMES // 2]]
        try:
            while time.monotonic() - began < 150:
                assert ask(programs, PERIOD) == expected
        finally:
            stop.set()
        longest = max(sender.result() for sender in senders)
    print(f"the slowest report took {longest:.2f} s")
    assert longest < 5, "a meter waited for a question"


def main():
    server = start_server()
    try:
        put_population(DAYS[0], AGES, REGIONS)
        with ProcessPoolExecutor(8) as pool:
            list(pool.map(air_day, DAYS))
            list(pool.map(run_home, range(HOMES)))
        programs = [program for day in DAYS for program in programs_of(day)]
        expected = ask(programs, PERIOD)

        server.kill()
        server.wait()
        server = start_server()
        check_questions(programs, expected)
    finally:
        server.kill()


if __name__ == "__main__":
    main()
