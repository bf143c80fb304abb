#!/bin/sh
# Runs the built program, $PROGRAM, on names that only a real disk can have.
set -eu

cat > list.json <<'END'
{"year": 2026, "clients": [
  {"name": "Ann", "folder": "ann", "documents": [
    {"name": "W-2", "patterns": ["*w2*"]},
    {"name": "1098", "patterns": ["*1098*"]},
    {"name": "1099", "patterns": ["*1099*"]}],
    "decisions": [{"file": "1098.pdf", "item": "1098"}, {"file": "1099.pdf", "reject": "it's torn"}]},
  {"name": "Bob", "folder": "bob", "documents": [{"name": "W-2", "patterns": ["*w2*"]}]}
]}
END
mkdir -p up/ann
echo paper > "up/ann/$(printf 'W2 caf\351.pdf')"  # This isn't UTF-8.
ln -s ../../list.json up/ann/1098.pdf
mkfifo up/ann/1099.pdf
ln -s ann up/bob  # Ann's W-2 mustn't count for Bob too.

code=0
"$PROGRAM" list.json up > out 2> err || code=$?
test "$code" = 1
grep -q "no request for Bob" err
test "$(grep -c "is ignored: .* isn't an ordinary file" err)" = 2
diff - out <<'END'
== ann ==
Dear Ann,

For your 2026 taxes, please send us:

- 1098
    ("1098.pdf" isn't an ordinary file.)
- 1099
    ("1099.pdf" isn't an ordinary file.)

Thank you.
END

code=0
"$PROGRAM" list.json up > /dev/full 2> err || code=$?
test "$code" = 3
