// These tests call the real C library.

fn matches(pattern: Str, name: Str) -> Bool { Glibc.fnmatch(pattern, [name])[0] }

fn scan(text: Str, format: Str) -> Scanned? { Glibc.strptime(text, [format])[0] }

test "a pattern has to match the whole name, in either case" {
  expect Glibc.fnmatch("*w2*.pdf", ["Acme W2.PDF", "w2.pdf.exe", "w-2.pdf"]) == [true, false, false]
  expect matches("1099-[di]*", "1099-INT.pdf")
  expect matches("*chase*", "bank/chase/march.pdf")
  expect Glibc.fnmatch("*", []) == []
}

test "a letter with an accent is one letter" {
  expect matches("cr?dit*", "crédit.pdf")
  expect matches("crédit*", "CRÉDIT.pdf")
}

test "a broken pattern matches nothing else" {
  expect not matches(each("w2[", "w2\\", "w2[[:nope:]]", "w2[[.nope.]]", "w2[z-a]"), "w2x")
}

test "strptime gives only the fields in the format" {
  expect scan("2026-03-31", "%Y-%m-%d") == Scanned { size: 10, year: 2026, month: 3, day: 31 }
  expect scan("march-2026", "%b-%Y") == Scanned { size: 10, year: 2026, month: 3, day: none }
  expect scan("2026-13", "%Y-%m") is none
}

test "strptime stops partway through a number, and accepts a day that doesn't exist" {
  expect scan("2026-03-45", "%Y-%m-%d") == Scanned { size: 9, year: 2026, month: 3, day: 4 }
  expect scan("2026-02-30", "%Y-%m-%d") == Scanned { size: 10, year: 2026, month: 2, day: 30 }
}
