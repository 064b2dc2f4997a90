#!/usr/bin/env python3
"""Runs the built program, $PROGRAM, against a fast daemon and a large backlog."""
import os
import shutil

from harness import EPOCH, Watchdog, sample, stamp

OPTIONS = ["--budget", "1000000", "--aging", "0.01", "--silence", "1h"]
OFFSET = -3


def fast_rotation(holdovers=20_000, samples_per_file=7):
    """Each sample starts or ends a holdover, so any that's lost, repeated or moved shows."""
    os.mkdir("fast")
    with Watchdog("fast", *OPTIONS) as watchdog:
        watchdog.wait_for("watching")
        last = 2 * holdovers
        for number, first in enumerate(range(0, last + 1, samples_per_file)):
            with open("fast/servo.log", "ab", buffering=0) as log:
                for second in range(first, min(first + samples_per_file, last + 1)):
                    state = "holdover" if second % 2 else "locked"
                    line = sample(second, state, offset=OFFSET).encode()
                    log.write(line[: second % len(line)])
                    log.write(line[second % len(line) :])
            os.rename("fast/servo.log", f"fast/servo-{number}.log")
        lines = watchdog.wait_until(lambda line: line.get("end") == stamp(last))

    expected = [("watching", None, None)]
    for second in range(0, last, 2):
        expected.append(("holdover started", stamp(second), None))
        expected.append(("holdover ended", stamp(second), stamp(second + 2)))
    said = [(line["msg"], line.get("start"), line.get("end")) for line in lines]
    said = [line for line in said if line[0] != "deadline projected"]
    assert said == expected, next(pair for pair in zip(said, expected) if pair[0] != pair[1])


def long_holdover(hours=30 * 24):
    """A month of holdover, at a sample a second, is in the folder before the watchdog starts.

    So is a copy of the first hour, whose lock is too far back for it to be remembered.
    """
    os.mkdir("long")
    for hour in range(hours):
        with open(f"long/servo-{hour}.log", "w") as log:
            for second in range(hour * 3600, (hour + 1) * 3600):
                state = "holdover" if second else "locked"
                log.write(sample(second, state, "4000.1" if second % 2 else "4000", OFFSET))
    shutil.copy("long/servo-0.log", f"long/servo-{hours}.log")

    with Watchdog("long", *OPTIONS) as watchdog:
        lines = watchdog.wait_for("deadline projected")

    def is_within_budget(second):  # The error is multiplied by 200 days, to keep it whole.
        logged = hours * 3600
        seconds_strayed = logged // 2 + (second - logged)
        return (3 * 200 + seconds_strayed * 20) * 86400 + second * second <= 1000000 * 200 * 86400

    deadline = hours * 3600
    while is_within_budget(deadline + 1):
        deadline += 1
    assert [line.get("start") or line.get("file") or line.get("deadline") for line in lines[1:]] == [
        stamp(0),
        f"servo-{hours}.log",
        stamp(deadline),
    ], lines


def longest_windows(hours=4 * 24, flaps=20_000):
    """Days of lock at 16 samples a second, aging by 2.4 ppb a day, end with a servo that flaps.

    Adding up both windows at each flap would take minutes.
    """
    os.mkdir("windows")
    for hour in range(hours):
        tail = f" locked {OFFSET} {4000 + hour / 10:.1f}\n"
        start = (EPOCH + hour * 3600) * 10**9
        with open(f"windows/servo-{hour}.log", "w") as log:
            log.write(tail.join(map(str, range(start, start + 3600 * 10**9, 62_500_000))) + tail)

    # The clock sticks at the last lock, so each flap adds one lock to the same window.
    last = (EPOCH + hours * 3600) * 10**9 - 62_500_000
    mean = f"{4000 + (hours - 6.5) / 10:.6f}"
    with open("windows/servo.log", "w") as log:
        log.write(f"{last} holdover 0 {mean}\n{last} locked {OFFSET} {mean}\n" * flaps)
        log.write(f"{last} holdover 0 {mean}\n")

    with Watchdog("windows", *OPTIONS, "--average", "12h", "--learn-aging") as watchdog:
        lines = watchdog.wait_for("deadline projected")

    baselines = [line for line in lines if line["msg"] == "holdover baseline"]
    full = 12 * 3600 * 16
    assert [(line["level"], line["frequency"], line["samples"]) for line in baselines] == [
        ("info", mean, full + flap) for flap in range(flaps + 1)
    ], baselines[:3]
    assert baselines[0]["measured_aging"] == baselines[0]["aging"] == "2.400000", baselines[0]


def restart_after_flaps(seconds=2 * 86_400):
    """Two days of a servo that flaps every ten seconds are old, and only the last holdover isn't."""
    os.mkdir("flaps")
    with open("flaps/servo.log", "w") as log:
        for second in range(seconds + 2):
            log.write(sample(second, "holdover" if second % 10 == 1 else "locked", offset=OFFSET))

    options = ["--average", "12h", "--learn-aging"]
    said = []
    for since in [], ["--since", stamp(seconds)]:
        with Watchdog("flaps", *OPTIONS, *options, *since) as watchdog:
            lines = watchdog.wait_for("deadline projected")
        said.append([{**line, "time": None, "seconds_left": None} for line in lines[1:]])

    everything, recent = said
    assert len(everything) == 3 * (seconds // 10 + 1), len(everything)
    assert recent == everything[-3:] and recent[0]["start"] == stamp(seconds), recent[:5]


fast_rotation()
long_holdover()
longest_windows()
restart_after_flaps()
