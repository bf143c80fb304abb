// The two functions of the C library that read file names. glibc.c answers the port.

// What strptime read. It doesn't check that the day exists in that month, or that the text ended.
pub data Scanned {
  size: Size,  // How many bytes of the text it used.
  year: Int?,
  month: Int?,
  day: Int?,
}

pub port Glibc {
  // Says of each name whether the shell pattern matches all of it, in upper or lower case.
  fnmatch(pattern: Str, names: [Text]) readonly -> List<Bool>
    require not pattern.has(0), names.all(name => not name.has(0))
    guarded claim result.size == names.size

  // Reads the start of the text in each format, and gives none for a format that doesn't fit.
  strptime(text: Str, formats: [Text]) readonly -> List<Scanned?>
    require not text.has(0), formats.all(format => not format.has(0))
    guarded claim result.size == formats.size
}
