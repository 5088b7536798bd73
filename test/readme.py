#!/usr/bin/env python3
"""Runs README.md's example whole, and checks the answers that its comments describe."""
import json
import os
import re
import shlex
import subprocess
from pathlib import Path

readme = (Path(__file__).resolve().parent.parent / "README.md").read_text()
[example] = re.findall(r"^```bash\n(.*?)^```", readme, re.MULTILINE | re.DOTALL)

# The program is already built and has a database, so stand-ins take the place of those two steps.
for folder in ("tmp", "kit/bin"):
    os.makedirs(folder)
with_database = Path("kit/bin/with-database")
with_database.write_text(f'#!/bin/sh\nDATABASE_URL={shlex.quote(os.environ["DATABASE_URL"])} exec "$PROGRAM"\n')
with_database.chmod(0o755)
output = subprocess.check_output(["bash", "-c", "stet() { :; }\n" + example + "wait"], text=True)

answers = [json.loads(line) for line in output.splitlines() if line.startswith("{")]
lists = [answer["items"] for answer in answers if "items" in answer]
clinic_report, after_weld, tap_report, edges, after_attachment = lists
assert [facility["name"] for facility in clinic_report + tap_report] == ["Clinic", "Tap"]
assert after_weld == after_attachment == []
assert [(edge["from"]["id"], edge["to"]["id"]) for edge in edges] == [(8, 9)]
assert [answer["area"] for answer in answers if "area" in answer][-1] == 800
assert [(answer["kept"]["area"], answer["added"]["area"]) for answer in answers if "kept" in answer] == [(400, 400)]
assert [answer["code"] for answer in answers if "error" in answer] == ["crosses_itself"]
assert [answer["was"] for answer in answers if "was" in answer] == [{"x": 0, "y": 20}, {"x": 0, "y": 200}]
