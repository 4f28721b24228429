#!/usr/bin/env python3
"""Runs the built program against a bureau on the loopback address, by the real clock."""
import contextlib
import csv
import json
import os
import subprocess
import threading
import time
from http.server import BaseHTTPRequestHandler, HTTPServer
from pathlib import Path
from subprocess import PIPE
from urllib.parse import parse_qs, urlparse

arrivals = []
pauses = []  # The Retry-After values for the next requests, last first. None is no pause.
padded_sizes = {"AT-LIMIT": 256 << 20, "OVER-LIMIT": (256 << 20) + 1}


def answer_for(policy):
    loss_count = 300_000 if policy.startswith("HUGE") else 2
    reports = [
        {
            "filing": year,
            "policy_year": year,
            "exposures": [{"class": "8810", "payroll": 250000}],
            "losses": [{"claim": f"C{n}", "incurred": 0.07} for n in range(loss_count)],
        }
        for year in (2023, 2024, 2025)
    ]
    if policy == "HUGE-BAD":  # An old report's last loss is negative.
        losses = [*reports[0]["losses"], {"incurred": -5}]
        reports.append({**reports[0], "filing": 2016, "policy_year": 2016, "losses": losses})
    if policy == "HUGE-QUOTED":
        for report in reports:
            for loss in report["losses"]:
                loss["incurred"] = "+007E-2"
    if policy == "HUGE-CODED":  # Each class has a payroll, and every other loss is medical-only.
        for report in reports:
            report["exposures"] += [{"class": f"C{n}", "payroll": 10} for n in range(100_000)]
            for loss in report["losses"][::2]:
                loss["medical_only"] = True
    if policy == "CHAIN":  # Each filing corrects the one before, and the last corrects the first.
        chain = [{**reports[1], "filing": n + 1, "corrects": n} for n in range(3000, 203_000)]
        reports = [reports[0], *chain, {**reports[2], "filing": 300_000, "corrects": 3000}]
    return {"policy": policy, "inception": "2015-07-01", "reports": reports}


class Bureau(BaseHTTPRequestHandler):
    def do_GET(self):
        arrivals.append(time.monotonic())
        if pauses and (pause := pauses.pop()):
            body = b""
            self.send_response(429)
            self.send_header("Retry-After", pause)
        else:
            policy = parse_qs(urlparse(self.path).query)["policy"][0]
            body = json.dumps(answer_for(policy)).encode().ljust(padded_sizes.get(policy, 0))
            self.send_response(200)
        self.send_header("Content-Length", str(len(body)))
        self.end_headers()
        with contextlib.suppress(ConnectionError):  # It hangs up on an answer that's too large.
            self.wfile.write(body)

    def log_message(self, *_):
        pass


def list_of(policies):
    return "policy,rating_date\n" + "".join(f"{policy},2027-07-01\n" for policy in policies)


def environment():
    return {**os.environ, "BUREAU_URL": f"http://127.0.0.1:{server.server_port}"}


def rate(policies, limit, complaint=None, options=()):
    run = subprocess.run(
        [os.environ["PROGRAM"], "--limit", str(limit), "--per", "1s", *options],
        input=list_of(policies),
        env=environment(),
        capture_output=True,
        text=True,
        timeout=120,
    )
    if complaint:
        assert (run.returncode, run.stderr) == (1, complaint), run.stderr
    else:
        assert run.returncode == 0, run.stderr
    return list(csv.DictReader(run.stdout.splitlines()))


server = HTTPServer(("127.0.0.1", 0), Bureau)
threading.Thread(target=server.serve_forever, daemon=True).start()

# The pause is waited out, and two runs in a row keep to ten requests a second between them.
pauses.append("2")
for _ in range(2):
    rate([f"WC-{n}" for n in range(12)], limit=10)
assert len(arrivals) == 25
assert arrivals[1] - arrivals[0] >= 2
assert all(later - earlier > 1 for earlier, later in zip(arrivals, arrivals[10:]))

# A long list.
policies = [f"WC-{n}" for n in range(3000)]
rows = rate(policies, limit=10_000)
assert [row["policy"] for row in rows] == [policy for policy in policies for _ in range(3)]
assert {(row["status"], row["losses"]) for row in rows} == {("final", "0.14")}

# A slice of 20,000 policies, whose second request meets a pause that outlasts the time. Every row
# is written before the pause is over, and the run ends only when it is.
listed = [f"WC-{n}" for n in range(20_000)]
arrivals.clear()
pauses.extend(["5", None])
with open("list.csv", "w") as file:
    file.write(list_of(listed))
command = [os.environ["PROGRAM"], "--limit", "10", "--per", "1s", "--stop-after", "4s", "list.csv"]
with subprocess.Popen(command, env=environment(), stdout=PIPE, stderr=PIPE, text=True) as run:
    lines = [run.stdout.readline() for _ in range(1 + 3 + 19_999)]
    written = time.monotonic()
    assert run.stdout.read() == ""
    assert run.stderr.read().splitlines()[1:] == [
        "unitstat: WC-1: the bureau answered with status 429, and there was no time for another try",
        "unitstat: time ran out, which left 19999 policies unrated",
    ]
assert run.returncode == 1 and len(arrivals) == 2
assert written < arrivals[1] + 5 <= time.monotonic()
assert lines[4] == "WC-1,2027-07-01,unrated,,,,,,\n"
assert lines[5:] == [f"{policy},2027-07-01,unrated,not_tried,,,,,\n" for policy in listed[2:]]

# README.md's commands pick the rows for a reissue, for the next slice and for a last run.
for name in ("ratings.csv", "first.csv"):
    Path(name).write_text("".join(lines))
Path("second.csv").write_text(lines[0] + lines[5].replace("not_tried", "") + lines[6])
readme = (Path(__file__).parent.parent / "README.md").read_text()
pickers = [line.split(" | tmp/main")[0] for line in readme.splitlines() if " | tmp/main" in line]
assert [subprocess.check_output(picker, shell=True, text=True).splitlines(True) for picker in pickers] == [
    [lines[0], *lines[4:]],
    [lines[0], *lines[5:]],
    [lines[0], lines[4], "WC-2,2027-07-01,unrated,,,,,,\n"],
]

# Answers of over 30 MB.
assert [row["losses"] for row in rate(["HUGE", "HUGE-BAD", "HUGE-QUOTED"], limit=10)] == ["21000.00"] * 9

# A report with 200,000 corrections.
assert [row["filing"] for row in rate(["CHAIN"], limit=10)] == ["2023", "", "300000"]

# An answer of 256 MiB is read, and one that's a byte longer isn't.
too_large = "unitstat: OVER-LIMIT: the bureau's answer is too large\n"
rows = rate(["OVER-LIMIT", "AT-LIMIT"], limit=10, complaint=too_large)
assert [row["status"] for row in rows] == ["unrated", "final", "final", "final"]

# Mods, from values with 100,000 classes and 10,000 bands.
names = ["8810", *(f"C{n}" for n in range(100_000))]
classes = [{"class": name, "rate": 2, "primary_share": 0.4} for name in names]
bands = [{"from": n * 100, "weight": n / 10_000, "ballast": 9000, "max_mod": 5} for n in range(10_000)]
limits = {"split": 0.05, "loss_limit": 250000}
with open("values.json", "w") as file:
    json.dump([{"effective": "2027-01-01", **limits, "classes": classes, "bands": bands}], file)

rows = rate(["HUGE-CODED", "AT-LIMIT", *policies], limit=10_000, options=["--values", "values.json"])
cells = [",".join(list(row.values())[9:]) for row in rows]
assert cells[:3] == ["25000.00,10000.00,10500.00,4500.00,0.0750,9000.00,0.99"] * 3, cells[0]
assert cells[3:] == ["5000.00,2000.00,0.10,0.04,0.0150,9000.00,0.74"] * 9003, cells[3]
