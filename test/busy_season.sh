#!/bin/sh
# Runs the built program, $PROGRAM, on a firm of 500 clients with 88 files each.
set -eu

python3 - <<'END'
import json, os

banks = ["ally", "chase", "citi", "schwab", "truist", "usaa"]
payers = [f"payer{letter}" for letter in "abcdefghijklmno"]
clients = []
for number in range(500):
    folder = f"client{number}"
    clients.append({
        "name": f"Client {number}",
        "folder": folder,
        "documents": [{"name": payer, "patterns": [f"1099*{payer}*"]} for payer in payers],
        "accounts": [{"name": bank, "patterns": [f"{bank}*"]} for bank in banks],
    })
    names = [f"1099 {payer}" for payer in payers] + ["1099 payera corrected", "ally 2026-01 v2"]
    names += [f"{bank} 2026-{month:02}" for bank in banks for month in range(1, 13)]
    names.remove("citi 2026-07")
    os.makedirs(f"up/{folder}")
    for name in names:
        with open(f"up/{folder}/{name}.pdf", "w") as file:
            file.write("%PDF")

with open("list.json", "w") as file:
    json.dump({"year": 2026, "clients": clients}, file)
END

"$PROGRAM" list.json up > out
test "$(grep -c '^- ' out)" = 500
test "$(grep -c '^- citi, statements covering:$' out)" = 500
test "$(grep -c '^    ' out)" = 500
test "$(grep -c '^    July 2026$' out)" = 500
