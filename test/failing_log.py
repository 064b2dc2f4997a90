#!/usr/bin/env python3
"""Runs the built program, $PROGRAM, with a log that fills up just as a holdover begins."""
import os
import resource
import signal
import time
from concurrent.futures import ThreadPoolExecutor

from harness import Watchdog, sample, stamp

NEAR = ("alert: the deadline is near", stamp(501))


class CrampedWatchdog(Watchdog):
    """It starts on a lock at 0, and its own log can be made to fill up."""

    whole_line_end = "}\n"  # A line that was cut short is given a newline later.
    patience_seconds = 20

    def __init__(self, folder, *more_options):
        os.mkdir(folder)
        self.folder = folder
        self.add(0, "locked")
        super().__init__(folder, "--budget", "1000", "--aging", "0", *more_options)

    def add(self, second, state, correction=4000):
        with open(f"{self.folder}/servo.log", "a") as log:
            log.write(sample(second, state, correction))

    def leave_room_for(self, size):
        limit = resource.RLIM_INFINITY if size is None else os.path.getsize(self.log) + size
        resource.prlimit(self.process.pid, resource.RLIMIT_FSIZE, (limit, resource.RLIM_INFINITY))

    def alerts(self):
        return [(line["msg"], line["deadline"]) for line in self.said() if line["level"] == "error"]


def alert_comes_once(room):
    with CrampedWatchdog(f"room-{room}") as watchdog:
        watchdog.wait_for("watching")
        watchdog.leave_room_for(room)
        watchdog.add(1, "holdover", 4002)
        time.sleep(2)
        watchdog.leave_room_for(None)
        watchdog.wait_for("alert:")
        time.sleep(1.5)
        watchdog.add(6, "locked")
        watchdog.wait_for("alert cleared")
        assert watchdog.alerts() == [NEAR], watchdog.said()
        assert watchdog.said()[-2]["budget"] == "kept", watchdog.said()
        watchdog.wait_for("weren't written")


def cleared_alert_never_comes():
    with CrampedWatchdog("cleared") as watchdog:
        watchdog.wait_for("watching")
        watchdog.leave_room_for(0)
        watchdog.add(1, "holdover", 4002)
        time.sleep(2)
        watchdog.add(6, "locked")
        time.sleep(2)
        watchdog.leave_room_for(None)
        time.sleep(1.5)
        watchdog.add(7, "nonsense")
        watchdog.wait_for("line skipped")
        assert watchdog.alerts() == [], watchdog.said()


def alert_has_the_deadline_as_it_stands():
    with CrampedWatchdog("moved") as watchdog:
        watchdog.wait_for("watching")
        watchdog.leave_room_for(0)
        watchdog.add(1, "holdover", 4002)
        time.sleep(2)
        watchdog.add(2, "holdover")
        time.sleep(2)
        watchdog.leave_room_for(None)
        watchdog.wait_for("alert:")
        time.sleep(1.5)
        watchdog.add(6, "locked")
        watchdog.wait_for("alert cleared")
        assert watchdog.alerts() == [("alert: the deadline is near", "none")], watchdog.said()
        assert watchdog.said()[-2]["budget"] == "kept", watchdog.said()


def old_holdover_gets_its_alert():
    with CrampedWatchdog("old", "--since", stamp(1)) as watchdog:
        watchdog.wait_for("watching")
        watchdog.leave_room_for(0)
        watchdog.add(1, "holdover", 4002)
        time.sleep(2)
        watchdog.leave_room_for(None)
        watchdog.wait_for("alert:")
        time.sleep(1.5)
        watchdog.add(6, "locked")
        watchdog.wait_for("alert cleared")
        assert watchdog.alerts() == [NEAR], watchdog.said()
        messages = [line["msg"] for line in watchdog.said() if "weren't written" not in line["msg"]]
        assert messages == ["watching", NEAR[0], "alert cleared"], watchdog.said()


# A write past the limit then fails, as on a full disk, and doesn't end the program.
signal.signal(signal.SIGXFSZ, signal.SIG_IGN)

# The log fills up before the start, or in the middle of the start, the projection or the alert.
with ThreadPoolExecutor(7) as pool:
    runs = [pool.submit(alert_comes_once, room) for room in (0, 50, 150, 300)]
    runs.append(pool.submit(cleared_alert_never_comes))
    runs.append(pool.submit(alert_has_the_deadline_as_it_stands))
    runs.append(pool.submit(old_holdover_gets_its_alert))
    for run in runs:
        run.result()
