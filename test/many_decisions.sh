#!/bin/sh
# Runs the built program, $PROGRAM, on a client with 4,000 decisions, and a correction of each file.
set -eu

python3 - <<'END'
import datetime, json, os

os.makedirs("up/ann")
decisions = []
for number in range(4000):
    name = f"scan{1000000 + number}"
    day = str(datetime.date(2026, 1, 1) + datetime.timedelta(number % 364))
    decisions.append({"file": f"{name}.pdf", "item": "Till", "from": day, "to": day})
    for path in [name, f"{name} corrected"]:
        with open(f"up/ann/{path}.pdf", "w") as file:
            file.write("%PDF")

accounts = [{"name": "Till", "patterns": ["till*"]}]
ann = {"name": "Ann", "folder": "ann", "accounts": accounts, "decisions": decisions}
with open("list.json", "w") as file:
    json.dump({"year": 2026, "clients": [ann]}, file)
END

"$PROGRAM" list.json up > out 2> err
test "$(grep '^    ' out)" = "    December 31, 2026"
test "$(grep -c 'takes over Till' err)" = 4000
