#!/bin/sh
# Runs the built program, $PROGRAM, on a client with 200 patterns to skip and 8,000 files. Half of
# those are skipped corrections of the rest.
set -eu

python3 - <<'END'
import json, os

os.makedirs("up/ann")
for number in range(4000):
    name = f"1099 {1000000 + number}"
    for path in [f"{name}.pdf", f"{name} corrected.heic"]:
        with open(f"up/ann/{path}", "w") as file:
            file.write("%PDF")

documents = [{"name": "Interest", "patterns": ["1099*"]}]
ann = {"name": "Ann", "folder": "ann", "documents": documents, "skip": ["*.heic"]}
skip = [f"*blank{number}*" for number in range(199)]
with open("list.json", "w") as file:
    json.dump({"year": 2026, "skip": skip, "clients": [ann]}, file)
END

"$PROGRAM" --explain list.json up > out 2> err
test "$(grep -c 'heic" is skipped by "\*.heic"' out)" = 4000
test "$(grep -c 'pdf" is replaced by' out)" = 4000
test "$(grep -c 'check a correction' err)" = 4000
