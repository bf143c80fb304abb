# Notes

## Rules that must always hold
1. One file never satisfies two separate checklist items, and no decision makes a file count twice.
2. An account is complete only when every day of its required period is covered, so one that
   lacks a statement is never called complete.
3. A paper never counts once its correction or its later version has come, in any form that README.md
   gives. That's so on whatever day either was sent, wherever in its name the correction gives the day
   that it was made, and whatever a decision says of the replaced file.
4. As many single-document items are filled as the files and the decisions allow.
5. A request names everything that's missing, and no document or day that's been accepted.
6. A date that's only partly readable never counts as covering anything.
7. A client who has sent an unbroken run of statements isn't asked for days between two of them,
   within the limit of seven days, unless a decision gives the later one's days.
8. A paper that's filed under last year, and named only with a later date, never fills this year's
   document, unless a decision says that it does.
9. A rejected file never counts. An assigned file never counts for another item, or for days other
   than those it was given.
10. A skipped file never counts, and one client's `skip` changes nothing for another.
11. A name with one full day and no other date never covers more than one statement's period, unless a
    decision gives its days.

The limits in README.md are settled answers, even where they strain these rules.

## Other rules
These add to SPEC.md and README.md.

### Files and the checklist
- Hidden files are ignored. Links aren't followed, and archives aren't opened.
- An unfinished download is matched, skipped and read without its `.crdownload` or `.part`. So `*.heic`
  skips `W2.heic.part`, and `*.part` doesn't.
- A client with no folder is asked for everything, with a warning.
- A checklist is refused if two clients share a folder, or two of a client's items share a name. A
  mistake in a decision refuses it even if the file is absent.
- No full stop is added after a reason or an item's name that ends in `.`, `!` or `?`.

### Dates and periods
- Years are 1900 to 2099, with four digits. A month that's a number needs two digits, unless it has
  a day. Months' names are English, and quarters are the calendar's.
- A statement's period comes from its own name, never from a folder's or from a year alone. A name
  with two dates, a stray month or a stray number of one or two digits gives none. Two dates with only
  a space or an underscore between them aren't a range.
- A digit after W or K belongs to a form, except after `401k` or `1099-K`. Where it could start a
  day, only W-2 and K-1 keep it. If the file matches only accounts, it also has to be joined more
  closely to the letter, so `Ann K 1-10-2026` is a day.
- `qtr 04 2026` and `Q-04 2026` are the fourth quarter. `Ann Q 04 2026` and `ann-q-04-2026` are
  April, since the Q may be an initial, and `quarter 03-31-2026` is a day.
- A closing date covers the days since the same date a month or a quarter before, or whole months if
  it's a month's last day. A statement counts even if it only adds days that it reaches back over.

### A document's year
- A year counts ahead of a date's year in the same name, and a file's own name ahead of its folders',
  except as README.md says. `2025-26` is both years. A folder's date in or after the tax year gives none.
- README.md's rule on a name's only full day holds even if that day reads two ways, or the earlier
  year is a month's or a quarter's. It goes for a folder's name too, taken by itself.
- A name takes its folder's year even if its later date reads two ways or has a time after it. It
  doesn't for a range that starts in that year, or beside a date before it. Of a folder's two years,
  both have to be before the date's.

### Copies
- A word that only one name splits is the same word, as with `PayPal`, `Pay-Pal` and `paypal`. Any
  ending of two to five letters is a file type, unless it's a month.
- A name with no year is a copy of the same name with the tax year. If all the documents that it
  matches are for one other year, it's a copy of that year's instead.
- Of two days after the tax year in one folder's name, the later is when its files were sent. The
  folder's other words still count, so `sent 2027-01-20/W2.pdf` isn't a copy of `W2.pdf`.

### Corrections
- The marks in folders' names count towards which revision is later. In a tie, the path whose marks
  add up to more is later, so `updated/W2 corrected.pdf` replaces `updated/W2.pdf`. Then the file's own
  date decides.
- When a correction was made gives it no year and no period. Besides README.md's cases, it's a date
  just after the mark, if the name has another date or it's after the tax year or the name's own year.
  But a date before that other one leaves the name unclear, unless it's a document's day in its stated
  year. The day may stand anywhere in a version such as `v2` too, and in a correction that matches no
  pattern, if its original matches a document or is rejected with an `item`, or if its own decision
  names a document. But a day that it shares with a statement of the same name stays its closing date.
- A correction that's empty or unfinished still replaces its original, so the paper is asked for.
- A corrected statement with no readable period replaces no dated one, except as a document that
  takes its folder's year, but is always asked about. So is one that's empty, unfinished or rejected,
  until a whole copy of it has come.
- Where a document also matches an account, a reworded correction needn't have its date in two cases.
  Its date may be unclear, if the correction says when it was made. And if it takes its folder's year,
  another revision may leave the date out, if it adds no word. Two dates still have to agree, as they
  may be two statements', and the same name in two years' folders is still one paper.

### A mark's number
- One digit between a mark and a year is the mark's number, as in `rev 3 2026`. After a word such as
  "corrected", it has to be joined to both in the same way, so `corrected 3-2026` has no number.
  From 01 to 12, two digits there are a month, unless they're run into a version's word, as in
  `v10 2026`.
- After a word such as "corrected", a number that stands apart before a quarter leaves the name with
  no period.
- A number after `rev` is the statement's day, and not in doubt, if it starts a range of days, or if
  dashes join it to a date in digits and not to `rev`, as in `rev 15-03-2026`. The 1 in
  `rev 1-15 March 2026` is in doubt. Where a statement's is in doubt, as in `rev 2 12-2026`, a
  document's is the version, unless it's written as one day in digits, as in `rev 3.10.2026`.
- The first number of a mistaken day isn't a version (rule 6). So `rev 31-04-2026` gives no period,
  and nor does `rev 15 03 2026` with `month_first`.

### Sharing files out
- Documents are filled before accounts, but only take an undecided statement if no other file will
  do. A file whose number is in doubt is the last that one takes, but for a corrected quarter. If a
  document does take either, it's only warned of, and isn't asked about.
- Where either of two documents could have a file, the earlier on the checklist gets it, unless the
  file has to move to make room for another.

### Decisions
- A decision goes for both of two files whose paths differ only in how their accents are encoded. Any
  number of rejected files may name one document.
- An assigned statement that adds no required day to the other assigned ones doesn't count.
- `from` and `to` stand in for any date in a name, and have to be the very days in the other name, so
  June's aren't those of `2026-06-30`. They never make two files copies, and only make two files
  different papers if both have them.
- A correction takes over even if it's empty, unfinished, or rejected with no `item`, so the item is
  asked for, and its own correction takes over in turn. That doesn't change which files it replaces or
  is a copy of. Among copies, it's kept after an assigned one, and ahead of the rest.
- A fresh copy goes by its rejected file's item even if it's empty or skipped, and takes over no
  other. A copy of several rejected files may be the paper of any of their items. It's warned of even
  if a pattern matches it too, and so is the rejected file's correction under the same name. Neither
  is once it's assigned itself.

### Skipped files
- A decision keeps its file from being skipped even if it's ignored, as one on an empty file is.
- A skipped file passes no item on to its copies or corrections, and takes over no decision.
- A skipped correction is only heeded if it replaces a whole file that fits a document or gives an
  account a period, and that only skipped files replace. Otherwise it's left out, though its name
  may still show where a word such as `paypal` splits. It's warned of whenever it's heeded, and also
  when it only matches a pattern through its original's name.
