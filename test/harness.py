"""What the Python scripts share: wording a sample, starting $PROGRAM and waiting for its lines."""
import datetime
import json
import os
import subprocess
import time

EPOCH = 4_102_444_800  # 2100-01-01, so that this machine's clock plays no part.


def sample(second, state, correction=4000, offset=0):
    return f"{EPOCH + second}000000000 {state} {offset} {correction}\n"


def stamp(second):
    moment = datetime.datetime.fromtimestamp(EPOCH + second, datetime.timezone.utc)
    return moment.strftime("%Y-%m-%dT%H:%M:%SZ")


class Watchdog:
    """The built program, which runs on a folder until the `with` block ends."""

    whole_line_end = "\n"
    patience_seconds = 120

    def __init__(self, folder, *options):
        self.folder, self.log = folder, f"{folder}.said"
        command = [os.environ["PROGRAM"], folder, *options]
        with open(self.log, "w") as log:
            # It goes on ignoring the signals that the script ignores.
            self.process = subprocess.Popen(command, stderr=log, restore_signals=False)

    def __enter__(self):
        return self

    def __exit__(self, *_):
        self.process.kill()
        self.process.wait()

    def said(self):
        with open(self.log) as log:
            return [json.loads(line) for line in log if line.endswith(self.whole_line_end)]

    def wait_until(self, is_wanted):
        """Returns all that has been logged, once one of its lines passes the test."""
        give_up = time.monotonic() + self.patience_seconds
        while not any(map(is_wanted, lines := self.said())):
            assert self.process.poll() is None, f"it exited, and its last lines were {lines[-5:]}"
            assert time.monotonic() < give_up, f"it never came, and the last were {lines[-5:]}"
            time.sleep(0.05)
        return lines

    def wait_for(self, words):
        return self.wait_until(lambda line: words in line["msg"])
