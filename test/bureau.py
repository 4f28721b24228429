#!/usr/bin/env python3
"""Runs the built program against a bureau on the loopback address, by the real clock.

Each test has a bureau and a folder of its own. To run one, give its name, as in Size.test_a_long_list.
"""
import contextlib
import csv
import json
import os
import re
import shlex
import subprocess
import tempfile
import textwrap
import threading
import time
import unittest
from http.server import BaseHTTPRequestHandler, HTTPServer
from pathlib import Path
from subprocess import PIPE
from urllib.parse import parse_qs, urlparse

PROGRAM = os.path.abspath(os.environ["PROGRAM"])
PROJECT = Path(__file__).resolve().parent.parent
MAX_ANSWER_BYTES = 256 << 20


def three_years(loss_count=2):
    return [
        {
            "filing": year,
            "policy_year": year,
            "exposures": [{"class": "8810", "payroll": 250000}],
            "losses": [{"claim": f"C{n}", "incurred": 0.07} for n in range(loss_count)],
        }
        for year in (2023, 2024, 2025)
    ]


def answer(policy, reports):
    return json.dumps({"policy": policy, "inception": "2015-07-01", "reports": reports}).encode()


def numbered(count):
    return [f"WC-{n}" for n in range(count)]


def list_of(policies):
    return "policy,rating_date\n" + "".join(f"{policy},2027-07-01\n" for policy in policies)


class Bureau(HTTPServer):
    """Has three years of reports for any policy, unless it's given others."""

    def __init__(self):
        super().__init__(("127.0.0.1", 0), Handler)
        self.url = f"http://127.0.0.1:{self.server_port}"
        self.answers = {}
        self.pauses = {}  # The Retry-After of a 429, by the request's position.
        self.arrivals = []
        self.paths = []

    def put(self, policy, reports, padded_to=0):
        self.answers[policy] = answer(policy, reports).ljust(padded_to)


class Handler(BaseHTTPRequestHandler):
    def do_GET(self):
        bureau = self.server
        pause = bureau.pauses.get(len(bureau.arrivals))
        bureau.arrivals.append(time.monotonic())
        bureau.paths.append(self.path)
        if pause:
            body = b""
            self.send_response(429)
            self.send_header("Retry-After", pause)
        else:
            policy = parse_qs(urlparse(self.path).query)["policy"][0]
            body = bureau.answers.get(policy) or answer(policy, three_years())
            self.send_response(200)
        self.send_header("Content-Length", str(len(body)))
        self.end_headers()
        with contextlib.suppress(ConnectionError):  # It hangs up on an answer that's too large.
            self.wfile.write(body)

    def log_message(self, *_):
        pass


class Scene(unittest.TestCase):
    def setUp(self):
        folder = tempfile.TemporaryDirectory(dir=os.getcwd())
        self.addCleanup(folder.cleanup)
        self.folder = Path(folder.name)
        self.bureau = Bureau()
        threading.Thread(target=self.bureau.serve_forever, args=[0.01], daemon=True).start()
        self.addCleanup(self.bureau.server_close)
        self.addCleanup(self.bureau.shutdown)

    def start(self, limit, *options, url_path=""):
        return subprocess.Popen(
            [PROGRAM, "--limit", str(limit), "--per", "1s", *options],
            cwd=self.folder,
            env={**os.environ, "BUREAU_URL": self.bureau.url + url_path},
            stdin=PIPE,
            stdout=PIPE,
            stderr=PIPE,
            text=True,
        )

    def rate(self, policies, limit, *options, url_path="", complaint=None):
        with self.start(limit, *options, url_path=url_path) as run:
            try:
                stdout, stderr = run.communicate(list_of(policies), timeout=120)
            finally:
                run.kill()
        if complaint:
            assert (run.returncode, stderr) == (1, complaint), stderr
        else:
            assert run.returncode == 0, stderr
        return list(csv.DictReader(stdout.splitlines()))


class Requests(Scene):
    def test_a_pause_is_waited_out_and_two_runs_in_a_row_keep_to_the_limit(self):
        self.bureau.pauses[0] = "2"
        for _ in range(2):
            self.rate(numbered(12), 10)
        arrivals = self.bureau.arrivals
        assert len(arrivals) == 25
        assert arrivals[1] - arrivals[0] >= 2
        assert all(later - earlier > 1 for earlier, later in zip(arrivals, arrivals[10:]))

    def test_the_address_may_have_a_path_with_or_without_its_last_slash(self):
        for url_path in ("/api/v2", "/api/v2/"):
            self.rate(["WC-1"], 100, url_path=url_path)
        assert self.bureau.paths == ["/api/v2/reports?policy=WC-1"] * 2, self.bureau.paths

    def test_a_slice_writes_every_row_before_its_pause_is_over_and_ends_only_then(self):
        listed = numbered(20_000)
        (self.folder / "list.csv").write_text(list_of(listed))
        self.bureau.pauses[1] = "5"
        with self.start(10, "--stop-after", "4s", "list.csv") as run:
            lines = [run.stdout.readline() for _ in range(1 + 3 + 19_999)]
            written = time.monotonic()
            assert run.stdout.read() == ""
            assert run.stderr.read().splitlines()[1:] == [
                "unitstat: WC-1: the bureau answered with status 429, and there was no time for another try",
                "unitstat: time ran out, which left 19999 policies unrated",
            ]
        assert run.returncode == 1 and len(self.bureau.arrivals) == 2
        assert written < self.bureau.arrivals[1] + 5 <= time.monotonic()
        assert lines[4] == "WC-1,2027-07-01,unrated,,,,,,\n"
        assert lines[5:] == [f"{policy},2027-07-01,unrated,not_tried,,,,,\n" for policy in listed[2:]]


class Size(Scene):
    def test_a_long_list(self):
        policies = numbered(3000)
        rows = self.rate(policies, 10_000)
        assert [row["policy"] for row in rows] == [policy for policy in policies for _ in range(3)]
        assert {(row["status"], row["losses"]) for row in rows} == {("final", "0.14")}

    def test_answers_of_over_30_mb_that_are_sound_or_bad_or_in_quotes(self):
        reports = three_years(loss_count=300_000)
        self.bureau.put("HUGE", reports)

        losses = [*reports[0]["losses"], {"incurred": -5}]
        old_report = {**reports[0], "filing": 2016, "policy_year": 2016, "losses": losses}
        self.bureau.put("HUGE-BAD", [*reports, old_report])

        quoted = [{**loss, "incurred": "+007E-2"} for loss in reports[0]["losses"]]
        self.bureau.put("HUGE-QUOTED", [{**report, "losses": quoted} for report in reports])

        rows = self.rate(["HUGE", "HUGE-BAD", "HUGE-QUOTED"], 10)
        assert [row["losses"] for row in rows] == ["21000.00"] * 9

    def test_a_report_with_200_000_corrections(self):
        # Each filing corrects the one before, and the last corrects the first.
        first, second, third = three_years()
        chain = [{**second, "filing": n + 1, "corrects": n} for n in range(3000, 203_000)]
        self.bureau.put("CHAIN", [first, *chain, {**third, "filing": 300_000, "corrects": 3000}])
        assert [row["filing"] for row in self.rate(["CHAIN"], 10)] == ["2023", "", "300000"]

    def test_an_answer_of_256_mib_is_read_and_one_that_is_a_byte_longer_is_not(self):
        self.bureau.put("AT-LIMIT", three_years(), padded_to=MAX_ANSWER_BYTES)
        self.bureau.put("OVER-LIMIT", three_years(), padded_to=MAX_ANSWER_BYTES + 1)
        too_large = "unitstat: OVER-LIMIT: the bureau's answer is too large\n"
        rows = self.rate(["OVER-LIMIT", "AT-LIMIT"], 10, complaint=too_large)
        assert [row["status"] for row in rows] == ["unrated", "final", "final", "final"]

    def test_mods_from_values_with_100_000_classes_and_10_000_bands(self):
        names = [f"C{n}" for n in range(100_000)]
        classes = [{"class": name, "rate": 2, "primary_share": 0.4} for name in ["8810", *names]]
        bands = [{"from": n * 100, "weight": n / 10_000, "ballast": 9000, "max_mod": 5} for n in range(10_000)]
        values = {"effective": "2027-01-01", "split": 0.05, "loss_limit": 250000, "classes": classes, "bands": bands}
        (self.folder / "values.json").write_text(json.dumps([values]))

        # Each class has a payroll, and every other loss is medical-only.
        reports = three_years(loss_count=300_000)
        for report in reports:
            report["exposures"] += [{"class": name, "payroll": 10} for name in names]
            for loss in report["losses"][::2]:
                loss["medical_only"] = True
        self.bureau.put("HUGE-CODED", reports)
        self.bureau.put("AT-LIMIT", three_years(), padded_to=MAX_ANSWER_BYTES)

        rows = self.rate(["HUGE-CODED", "AT-LIMIT", *numbered(3000)], 10_000, "--values", "values.json")
        cells = [",".join(list(row.values())[9:]) for row in rows]
        assert cells[:3] == ["25000.00,10000.00,10500.00,4500.00,0.0750,9000.00,0.99"] * 3, cells[0]
        assert cells[3:] == ["5000.00,2000.00,0.10,0.04,0.0150,9000.00,0.74"] * 9003, cells[3]


class Readme(Scene):
    text = (PROJECT / "README.md").read_text()

    def shell(self, command):
        return subprocess.check_output(command, shell=True, cwd=self.folder, text=True, timeout=120)

    def test_its_example_prints_just_what_it_shows(self):
        blocks = [textwrap.dedent(block) for block in re.findall(r"(?m)(?:^    .*\n)+", self.text)]
        build, command, output = blocks[:3]
        assert build == "stet build\n"
        assert (PROJECT / "example/values.json").read_text() in blocks

        (self.folder / "example").symlink_to(PROJECT / "example")
        assert self.shell(command.replace("tmp/main", shlex.quote(PROGRAM))) == output

    def test_its_commands_pick_the_rows_for_a_reissue_the_next_slice_and_a_last_run(self):
        # WC-0 is final, WC-1 is cut off between tries, and the other two aren't tried.
        self.bureau.pauses[1] = "3"
        with self.start(100, "--stop-after", "2s") as run:
            lines = run.communicate(list_of(numbered(4)))[0].splitlines(True)
        header, cut_off, not_tried = lines[0], lines[4], lines[5:]
        assert len(not_tried) == 2, lines

        failed_later = "WC-2,2027-07-01,unrated,,,,,,\n"
        for name in ("ratings.csv", "first.csv"):
            (self.folder / name).write_text("".join(lines))
        (self.folder / "second.csv").write_text(header + failed_later + not_tried[1])

        pickers = [line.split(" | tmp/main")[0] for line in self.text.splitlines() if " | tmp/main" in line]
        assert [self.shell(picker).splitlines(True) for picker in pickers] == [
            [header, cut_off, *not_tried],
            [header, *not_tried],
            [header, cut_off, failed_later],
        ]


if __name__ == "__main__":
    unittest.main()
