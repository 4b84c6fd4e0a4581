#!/usr/bin/env python3
"""Runs the built program, $PROGRAM, on decades of a large site, and on a very deep one.

The printed rules and exports are read back and tried here, as a web server would use them. To time a
larger site, pass its number of departments.
"""
import os
import random
import re
import subprocess
import sys
import time
from datetime import date, timedelta
from urllib.parse import unquote_to_bytes


def is_within(path, folder):
    return path == folder or path.startswith(folder + "/")


class History:
    def __init__(self):
        self.lines = []
        self.leads_to = {}  # every address ever published -> where its page is, or None
        self.reused = []  # the lines that check has to print for the addresses that were taken
        self.retired_on = {}  # address -> the day on which it last lost its page

    def today(self):
        return date(2000, 1, 1) + timedelta(days=len(self.lines))

    def live(self):
        return [path for path, now in self.leads_to.items() if path == now]

    def publish(self, path):
        self.record(f'publish {path} "Page {len(self.lines)}"', [path])

    def relocate(self, verb, old, new=None):
        arrivals = []
        for path, now in self.leads_to.items():
            if now and is_within(now, old):
                self.leads_to[path] = new and new + now[len(old):]
                arrivals.append(self.leads_to[path])
                if new is None:
                    self.retired_on[path] = self.today()
        self.record(f"{verb} {old} {new or ''}", filter(None, arrivals))

    def record(self, line, arrivals):
        arrivals = {path: path for path in arrivals}
        taken = [path for path in arrivals if self.leads_to.get(path) not in (None, path)]
        for path in taken:
            self.reused.append(f"  reused: {path} (its earlier page is now at {self.leads_to[path]})")
        self.leads_to.update(arrivals)
        self.lines.append(f"{self.today()} {line}{' reuse' if taken else ''}\n")


def university(departments):
    """Each department has 21 pages, and on average is changed five times."""
    rng, history = random.Random(1), History()
    for number in range(departments):
        history.publish(f"/dept{number}")
        for section in ["staff", "courses", "research", "news"]:
            history.publish(f"/dept{number}/{section}")
            for page in rng.sample(range(30), 4):
                history.publish(f"/dept{number}/{section}/page{page}")
    for _ in range(departments * 5):
        live = history.live()
        first, second = rng.sample([path for path in live if path.count("/") == 1], 2)
        page = rng.choice([path for path in live if path.count("/") > 1])
        free = rng.choice(sorted({f"/dept{n}" for n in range(departments * 3)} - set(live)))
        history.relocate(*rng.choices(
            [("move", first, free), ("merge", first, second), ("move", page, free), ("retire", page)],
            weights=[12, 1, 1, 4],
        )[0])
    return history


def deep(levels):
    history = History()
    for level in range(1, levels + 1):
        history.publish("/a" * level)
    history.relocate("move", "/a", "/b")
    return history


def odd_names():
    """Has a name with each byte that can be exported, beside a live one that a loose pattern would match."""
    history = History()
    history.publish("/n-n")
    for byte in sorted(set(range(256)) - set(b"/-")):
        history.publish(f"/n%{byte:02X}n")
        history.publish(f"/n%{byte:02X}n/é%20%2541")
        history.relocate("move", f"/n%{byte:02X}n", f"/r&d%20(é+%2520){byte}")
    return history


def run(command, history, exit_code, *arguments):
    started = time.monotonic()
    result = subprocess.run(
        [os.environ["PROGRAM"], command, "-", *arguments],
        input="".join(history.lines), capture_output=True, text=True,
    )
    assert (result.returncode, result.stderr) == (exit_code, ""), (result.returncode, result.stderr)
    print(f"{command}: {len(history.lines)} operations in {time.monotonic() - started:.1f} s")
    return result.stdout


def follow(rules, path):
    if path in rules:
        return rules[path]
    folder = path
    while folder and f"{folder}/*" not in rules:
        folder = folder.rpartition("/")[0]
    target = rules.get(f"{folder}/*")
    return target and target.removesuffix("/*") + path[len(folder):]


def read_export(listing):
    lines = []
    for line in listing.encode().splitlines():
        status, pattern, target = re.fullmatch(rb'RedirectMatch (\d+) "(.+?)"(?: "(.+)")?', line).groups()
        lines.append((re.compile(pattern, re.DOTALL), int(status), target))
    return lines


def serve(lines, path):
    """Obeys the first line that matches. The target is returned before it's escaped."""
    request = unquote_to_bytes(path)
    for pattern, status, target in lines:
        if found := pattern.search(request):
            return status, target and re.sub(rb"\$1", lambda _: found[1] or b"", target)
    return None


def check_export(history, *options, forget_before=None):
    """Returns the lines that were exported."""
    if forget_before:
        options += ("--forget-before", str(forget_before))
    lines = read_export(run("export", history, 0, *options))
    for path, now in history.leads_to.items():
        for slash in ["", "/"]:
            if now == path:
                answers = [None]
            elif now is None:
                answers = [(410, None)]
                if forget_before and history.retired_on[path] < forget_before:
                    # A folder line can make a forgotten address keep its 410.
                    answers = [None] if "--exact" in options else [None, (410, None)]
            else:  # A folder line keeps the slash, and an exact line drops it.
                answers = [(301, unquote_to_bytes(now + slash)), (301, unquote_to_bytes(now))]
            assert serve(lines, path + slash) in answers, (path + slash, now)
    print(f"{len(lines)} lines exported")
    return lines


def check(history, exit_code):
    rules = {}
    for line in run("rules", history, 0).splitlines():
        source, *_, target = line.split()
        rules[source] = None if target == "gone" else target
    old_addresses = {path: now for path, now in history.leads_to.items() if path != now}
    for path, now in old_addresses.items():
        assert follow(rules, path) == now, (path, now, follow(rules, path))
    print(f"{len(rules)} rules for {len(old_addresses)} old addresses")

    path, now = next((path, now) for path, now in old_addresses.items() if now)
    assert f'\nnew: {path} -> {now} "' in run("trace", history, 0, path)

    totals = f"{len(history.leads_to):,} addresses ever published, {len(history.live()):,} live pages."
    report = run("check", history, exit_code)
    assert totals in report, totals
    reused = [line for line in report.splitlines() if line.startswith("  reused: ")]
    assert sorted(reused) == sorted(history.reused), set(reused) ^ set(history.reused)
    print(f"{len(reused)} addresses reused")

    days = sorted(history.retired_on.values())
    for options in [[], ["--exact"]]:
        full = check_export(history, *options)
        if days:
            kept = check_export(history, *options, forget_before=days[len(days) // 2])
            assert len(kept) < len(full) and kept == [line for line in full if line in kept]


check(university(int(sys.argv[1]) if sys.argv[1:] else 40), exit_code=1)
check(deep(300), exit_code=0)
check_export(odd_names())
