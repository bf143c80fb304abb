// The C side of glibc.stet.
// cc: -D_GNU_SOURCE
#include <fnmatch.h>
#include <locale.h>
#include <stdio.h>
#include <stdlib.h>
#include <time.h>
#include "stet.h"

// Marks a field of struct tm that strptime left alone. It's below anything that strptime sets, but
// small, since glibc works out a weekday from these fields.
#define UNSET (-9999)

// Both functions run in this locale, whatever the user's is, so that a pattern treats "é" as one
// letter and the months have their English names.
static locale_t utf8_locale;

__attribute__((constructor)) static void load_locale(void) {
  utf8_locale = newlocale(LC_ALL_MASK, "C.UTF-8", (locale_t)0);
}

static void stop(const char *reason) {
  fprintf(stderr, "%s\n", reason);
  abort();
}

// A locale belongs to a thread, and any thread may be the one that takes a call.
static void use_utf8_locale(void) {
  if (!utf8_locale || !uselocale(utf8_locale)) stop("the locale C.UTF-8 isn't installed");
}

static BoolList glibc_fnmatch(Text pattern, TextList names) {
  use_utf8_locale();
  BoolList matches = {0};
  for (size_t i = 0; i < names.size; i++) {
    int outcome = fnmatch(pattern.data, names.data[i].data, FNM_CASEFOLD);
    if (outcome != 0 && outcome != FNM_NOMATCH) stop("fnmatch failed");
    stet_push(&matches, outcome == 0);
  }
  return matches;
}

static IntOrNone field(int value, int offset) {
  if (value == UNSET) return (IntOrNone){.is_some = false};
  return (IntOrNone){.is_some = true, .value = (int64_t)value + offset};
}

static ScannedOrNone scan(const char *text, const char *format) {
  struct tm time = {.tm_year = UNSET, .tm_mon = UNSET, .tm_mday = UNSET};
  const char *rest = strptime(text, format, &time);
  if (!rest) return (ScannedOrNone){.is_some = false};

  Scanned scanned = {
    .size = rest - text,
    .year = field(time.tm_year, 1900),
    .month = field(time.tm_mon, 1),
    .day = field(time.tm_mday, 0),
  };
  return (ScannedOrNone){.is_some = true, .value = scanned};
}

static ScannedOrNoneList glibc_strptime(Text text, TextList formats) {
  use_utf8_locale();
  ScannedOrNoneList readings = {0};
  for (size_t i = 0; i < formats.size; i++) {
    stet_push(&readings, scan(text.data, formats.data[i].data));
  }
  return readings;
}
