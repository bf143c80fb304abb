# Notes

## Rules that must always hold
1. One file never satisfies two separate checklist items, and no decision makes a file count twice.
2. An account is complete only when every day of its required period is covered, so one that
   lacks a statement is never called complete.
3. A paper never counts once its correction or its later version has come, in any form that README.md
   gives. That's so on whatever day either was sent, wherever in its name the correction gives the day
   that it was made, and whatever a decision says of the replaced file.
4. As many single-document items are filled as the files and the decisions allow.
5. A request names everything that's missing, and no document or day that's been accepted.
6. A date that's only partly readable never counts as covering anything.
7. A client who has sent an unbroken run of statements isn't asked for days between two of them,
   within the limit of seven days, unless a decision gives the later one's days.
8. A paper that's filed under last year, and named only with a later date, never fills this year's
   document, unless a decision says that it does.
9. A rejected file never counts. An assigned file never counts for another item, or for days other
   than those it was given.
10. A skipped file never counts, and one client's `skip` changes nothing for another.
11. A name with one full day and no other date never covers more than one statement's period, unless a
    decision gives its days.

The limits in README.md are settled answers, even where they strain these rules.

## Other rules
- A partial match is a date that uses only part of what a name says, as in `2026-03-45`. Such a name
  gives no dates, and the request asks about it.
- A name that can be read two ways isn't guessed at. Asking a client twice costs less than filing
  without a paper.
- A correction replaces earlier revisions that have the same words and dates, apart from order,
  case, punctuation, file type and fillers such as "copy". It also takes over the items they match.
- If there are none, it replaces every earlier revision that matches one of its items, where one
  name only adds words to the other. A statement's dates have to agree, and so do any years.
  A document whose date is unclear isn't a statement here, if its correction says when it was made.
- A correction that's reworded beyond that is still preferred, but its original may fill a second
  item that it matches. A correction that goes unused is reported to the accountant.
- A correction outranks any plain version. Then the higher number wins, and then the later date. The
  marks in folders' names count too. In a tie, the path whose marks add up to more is later, so
  `updated/W2 corrected.pdf` replaces `updated/W2.pdf`. Then the file's own date decides.
- One digit between a mark and a year is the mark's number, as in `rev 3 2026`. After a word such as
  "corrected", it has to be joined to both in the same way, so `corrected 3-2026` has no number.
  From 01 to 12, two digits there are a month, unless they're run into a version's word, as in
  `v10 2026`.
- A document's number is the version wherever a statement's is in doubt, as in `rev 2 12-2026`, unless
  it's written as one day in digits, as in `rev 3.10.2026`.
- The first number of a mistaken day isn't a version (rule 6). So `rev 31-04-2026` gives no period,
  and nor does `rev 15 03 2026` with `month_first`. The 1 in `rev 1-15 March 2026` is in doubt.
- A number after `rev` is the statement's day, and not in doubt, if it starts a range of days, or if
  dashes join it to a date in digits and not to `rev`, as in `rev 15-03-2026`. A file whose number is
  in doubt is the last that a document takes, but for a corrected quarter (README.md). Either is
  only warned of, and isn't asked about, if a document does take it.
- A number between v, ver, version or rev and a quarter is the version. After a word such as
  "corrected", one that stands apart leaves the name with no period.
- A date just after a correction's mark is when it was made, if the name has another date or it's
  after the tax year or the name's own year. But if it's before that other date, the name is unclear,
  except for a document's day in its stated year (README.md).
- For a day elsewhere in the name (README.md), a version such as `v2` is a correction too, and one
  that matches no pattern itself goes by what its original matches.
- A correction that's empty or unfinished still replaces its original, so the paper is asked for.
  An unfinished download is matched and read without its `.crdownload` or `.part`.
- A corrected statement with no readable period replaces no dated one, except as a document that
  takes its folder's year, but is always asked about. So is one that's empty, unfinished or rejected,
  until a whole copy of it has come.
- Files whose names differ only as a correction's may, or by a number in parentheses or after "copy",
  are one paper. That includes a word that only one of them splits, as with `PayPal`, `Pay-Pal` and
  `paypal`. Any ending of two to five letters is a file type, unless it's a month.
- Of two days after the tax year in one folder's name, the later is when its files were sent. The
  folder's other words still count, so `sent 2027-01-20/W2.pdf` isn't a copy of `W2.pdf`.
- A document with no year in its name or its folders is taken to be for the right year. One that
  only has another year isn't, even if that's the day it was scanned. When a correction was made
  gives no year, and nor does a folder's date in or after the tax year.
- A year counts ahead of a date's year in the same name, so `W2_2025_20260131.pdf` is for 2025.
  `2025-26` is both years. A file's own name counts ahead of its folders', except as README.md says.
- A name's only full day gives a document no year (README.md) even if it reads two ways, or the
  earlier year is a month's or a quarter's. That goes for a folder's name too, taken by itself.
- A name takes its folder's year even if its later date reads two ways or has a time after it. It
  doesn't for a range that starts in that year, or beside a date before it. Of a folder's two years,
  both have to be before the date's.
- Where a file that also matches an account takes its folder's year, another revision of the document
  may leave out its date, if it adds no word. Two dates still have to agree, as they may be two
  statements'. The same name in two years' folders is still one paper.
- A name with no year is a copy of the same name with the tax year. If all the documents that it
  matches are for one other year, it's a copy of that year's instead.
- A statement's period comes from its own name, never from a folder's or from a year alone.
- A name with two dates, a stray month or a stray number of one or two digits gives no period. Two
  dates with only a space or an underscore between them aren't a range.
- A digit after W or K belongs to a form, except after `401k` or `1099-K`. Where it could start a
  day, only W-2 and K-1 keep it. If the file matches only accounts, it also has to be joined more
  closely to the letter, so `Ann K 1-10-2026` is a day.
- Years are 1900 to 2099, with four digits. A month that's a number needs two digits, unless it has
  a day. Months' names are English, and quarters are the calendar's.
- `qtr 04 2026` and `Q-04 2026` are the fourth quarter. `Ann Q 04 2026` and `ann-q-04-2026` are
  April, since the Q may be an initial, and `quarter 03-31-2026` is a day.
- A closing date covers the days since the same date a month or a quarter before, or whole months if
  it's a month's last day. It may then reach back to the previous closing date (README.md).
- A statement counts even if the only days that it adds are those that it reaches back over.
- A statement that matches two accounts counts for one that lacks its days, and `--explain` shows
  the choice. It isn't always the one that leaves the fewest gaps. Narrower patterns avoid it.
- Documents are filled before accounts, but only take an undecided statement if no other file will
  do. Where either of two documents could have a file, the earlier on the checklist gets it, unless
  the file has to move to make room for another.
- Hidden files are ignored. Links aren't followed, and archives aren't opened.
- A client with no folder is asked for everything, with a warning.
- A checklist is refused if two clients share a folder, or two of a client's items share a name.
- A mistake in a decision refuses the checklist even if its file is absent. Any number of rejected
  files may name one document.
- No full stop is added after a reason or an item's name that ends in `.`, `!` or `?`.
- A decision goes for both of two files whose paths differ only in how their accents are encoded.
- An assigned statement that adds no required day to the other assigned ones doesn't count.
- Two files are only "given different days" if both have `from` and `to`. Either may be rejected.
- `from` and `to` stand in for any date in a name, and have to be the very days in the other name,
  so June's aren't those of `2026-06-30`. They never make two files copies.
- A correction takes over even if it's empty, unfinished, or rejected with no `item`, so the item is
  asked for. A correction of that correction takes over in turn.
- A correction that matches no pattern may also give its day anywhere if its own decision names a
  document, or if its original is rejected with an `item`. A day that it shares with a statement of the
  same name stays its closing date.
- Taking over doesn't change which files a correction replaces or is a copy of. Among copies, it's
  kept after an assigned one, and ahead of the rest.
- Two files whose decisions name different items are different papers, even if either is rejected.
  A fresh copy goes by its rejected file's item here, even if it's empty or skipped, and takes over
  no other. A copy of several rejected files may be the paper of any of their items.
- A rejected file's fresh copy, or its correction under the same name, is warned of when it counts for
  that file's `item`, even if a pattern matches it too. It isn't once it's assigned itself.
- A decision keeps its file from being skipped even if it's ignored, as one on an empty file is.
- `*.heic` skips `W2.heic.part`, and `*.part` doesn't, just as with an item's patterns.
- A skipped file passes no item on to its copies or corrections, and takes over no decision.
- A skipped correction is only heeded if it replaces a whole file that fits a document or gives an
  account a period, and that only skipped files replace. Otherwise it's left out, though its name
  may still show where a word such as `paypal` splits.
- A skipped correction is also warned of whenever it's heeded, and when it only matches a pattern
  through its original's name.
