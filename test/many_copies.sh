#!/bin/sh
# Runs the built program, $PROGRAM, on a client with 2,000 decisions. Half are on scans that a dated
# correction replaces, and half on misnamed statements that have a second download and a correction.
set -eu

python3 - <<'END'
import json, os

os.makedirs("up/ann")
decisions = []
for number in range(1000000, 1001000):
    scan, till = f"scan{number}", f"till {number}"
    for name in [scan, f"{till} 2026-05"]:
        june = {"from": "2026-06-01", "to": "2026-06-30"}
        decisions.append({"file": f"{name}.pdf", "item": "Till", **june})
    for name in [scan, f"{scan} 2027-02-10 corrected", f"{till} 2026-05", f"{till} 2026-05 (1)",
                 f"{till} v1.1 2026-06"]:
        with open(f"up/ann/{name}.pdf", "w") as file:
            file.write("%PDF")

accounts = [{"name": "Till", "patterns": ["till*"], "from": "2026-05-01", "to": "2026-06-30"}]
ann = {"name": "Ann", "folder": "ann", "accounts": accounts, "decisions": decisions}
with open("list.json", "w") as file:
    json.dump({"year": 2026, "clients": [ann]}, file)
END

"$PROGRAM" list.json up > out 2> err
test "$(grep '^    ' out)" = "    May 2026"
test "$(grep -c 'takes over Till' err)" = 2000
