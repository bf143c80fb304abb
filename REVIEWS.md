# Reviews
Each review says what the program did at the time. The bugs that are still open are the first review's
5 and the second case of its 4, and the second review's 3, 4 and 5.

## 2027-01-08, at 464dc8d
I ran about 200 hand-made names and folders through the built program: years beside dates, versions,
copies, `skip` with corrections and decisions, and README.md's limits. I also tried links, a named
pipe, control characters, names that aren't UTF-8, a checklist that's piped or cut short, and a full
disk. The 32 given cases pass, and 500 folders of 60 random names gave no panic. One client with
20,000 files takes 13 s.

Below, the tax year is 2026. Unless more is said, a W-2 is one document with the pattern `*w2*`, and
Chase is an account with `*chase*` and `"closes": "monthly"`. *Silently complete* means that the
request says "We have everything", with no warning.

### Bugs, worst first
1. **Last year's paper fills this year's document.** The only file is any one of these:
   - `W2_2025_20260131_1.pdf`
   - `W2 2025 2026-01-31 10.15.22.pdf`, even inside `2025/`
   - `W2 job 2 2025 scanned 2026-01-31.pdf`, even inside `2025/`
   - `W2 2025 to Bob 2026-01-31.pdf`
   - `2025/K-1 Fund 2 2025 received 2026-03-15.pdf`, for a document with `*k-1*`

   *Right:* ask for the paper, as for `W2_2025_20260131.pdf`. NOTES.md says "A year counts ahead of a
   date's year in the same name". *Seen:* the file counts, and the client is silently complete.
2. **A statement counts ahead of its later version.** Chase is required for March. The files are
   `chase 03-31-2026.pdf` and `chase rev 2 03-31-2026.pdf`, with or without `month_first`. It's the
   same for `chase version 2 March 31 2026.pdf` and `chase rev 02 2026-03.pdf` beside their originals.

   *Right:* version 2 replaces the original, as `chase v2 03-31-2026.pdf` does. SPEC.md says that a
   superseded document is never chosen. At the least it's asked about and warned of, as a corrected
   statement with no period is. *Seen:* the original counts, and the client is silently complete.
3. **A document counts ahead of its later version.** The files are any one of these pairs:
   - `W2 version 1.0.pdf` and `W2 version 2.0.pdf`. With two W-2s on the checklist, they fill both.
   - `W2 v1.0.pdf` and `W2 v1.1.pdf`
   - `W2 v001.pdf` and `W2 v002.pdf`
   - `W2 rev 0.pdf` and `W2 rev 1.pdf`, or the same with `revision` or `v`. `--explain` calls the
     second a copy. Statements do this too.
   - `W2 Dec 2026.pdf` and `W2 rev 2 Dec 2026.pdf`

   *Right:* the second counts and the first doesn't, by that rule in SPEC.md and "the higher number
   wins" in NOTES.md. *Seen:* the first counts, and the client is silently complete.
4. **A stray number is read as a closing day, and can hide a missing month.**
   - Chase is required through 2026-03-31. The files are `chase 2026-01-31.pdf`,
     `chase 2026-03-31.pdf` and `chase v2.1 March 2026.pdf`. *Right:* ask for February (rule 2).
     *Seen:* the last file covers February 1 through March 1, and the client is silently complete.
   - With `month_first`, a second account's files are `chase 2 01-2026.pdf` to `chase 2 12-2026.pdf`.
     *Right:* read twelve months, or ask about the names, since NOTES.md says that a stray number
     gives no period. *Seen:* all twelve count as closing on February 1 to 12. The request asks for
     January 1 and February 13 through December 31, with no remark on any file.
5. **One period's correction replaces the other periods' papers.** Four documents have the pattern
   `*estimated*`. The files are `estimated Q1.pdf` to `estimated Q4.pdf`, and
   `estimated Q2 2026 corrected.pdf`.

   *Right:* only Q2 is replaced, and all four are filled (rule 4). The names say that the rest are
   other papers. *Seen:* all four originals are replaced, and the client is asked for three that
   they've sent. With no `date_order`, `estimated 06-15-2026 corrected.pdf` also replaces
   `estimated 04-10-2026.pdf`, though neither reading of that is June 15.

### For the owner to decide
I saw each of these. They follow README.md or NOTES.md, or could be what you want, but could hurt.

**The client is silently complete:**
- **`skip` can hide a correction.** With `*.heic` skipped, the PDF counts in each case below. NOTES.md
  allows that, but README.md promises a warning for the first. Should these be warned of?
  - `jan/W2.pdf` and `feb/W2 corrected.heic`. With no `skip`, the correction counts.
  - `W2 converted.pdf`, `W2.heic` and `W2 corrected.heic`. Without `W2.heic`, the W-2 is asked for.
  - `chase 2026-03.pdf` and `chase March corrected.heic`. With no `skip`, it's asked for again.
  - `chase 2026-01-31.pdf` and `chase 2026-01 corrected.heic`.
- **A file counts for an item that only its "copy" matches.** `coinbase.pdf` fills a document with the
  pattern `*.csv` if an empty `coinbase.csv` is beside it. `paystub.pdf` fills `*final*` ahead of
  `final paystub.pdf`.
- **An earlier revision counts.** `W2 rev 9 2026.pdf` replaces `W2 rev 10 2026.pdf`. `W2.pdf` counts
  ahead of `W2 rev 1.pdf`. `W2 corrected 2027-02-10.pdf` replaces `2027-03-15/W2 corrected.pdf`.
- **Last year's paper counts.** `estimated tax Q4 2025 paid 2026-01-15.pdf`, `W2 TY25.pdf` and
  `2025/W2 1-2026.pdf` each fill a 2026 document.
- **One paper fills two W-2s.** That's `W2.pdf` with any of `W2 2.pdf`, `taxes/W2.pdf` or
  `W2.pdf:Zone.Identifier`.
- **A copy covers a missing month.** `chase 2026 March 2.pdf`, as a Mac names a copy of
  `chase 2026 March.pdf`, covers February.
- **An unfinished Safari download counts,** as `W2.pdf.download/W2.pdf`.

**The wrong paper counts, with a warning:**
- If `W2.pdf` is assigned to this year's W-2, `2025/W2 corrected 2026-02-10.pdf` takes it over, and
  the client is told that we have everything. That strains rule 8, as no decision names that file.
- `W2 amendment no 1.pdf` counts ahead of `no 2`, and `W2 corrected.pdf` ahead of `W2 2nd corrected.pdf`.
- README.md's limits on an amended return, an assigned `statement.pdf` and a copy of a file that was
  given days all end in "We have everything". For the last, the warning doesn't name the copy.

**The client is asked for what they've sent:**
- A skipped `blank W2c.pdf`, `drafts/W2 v2.pdf`, `2025/W2 corrected.pdf` or
  `W2 instructions revised.pdf` replaces `W2.pdf`. Assigning `W2.pdf` doesn't save it.
- `W2 C Smith.pdf` replaces `W2 J Smith.pdf`, and `W2 Dept of Corrections.pdf` replaces `W2.pdf`, with
  no warning. NOTES.md's second open question also goes as it says.
- `Bldg 1 Unit 2.pdf` and `Bldg 2 Unit 1.pdf` are copies, and so are `coinbase.pdf` and
  `coinbase.csv`. Even with a pattern for each, one may count as the other's item.
- With the accounts `*chase*` and `*savings*`, a lone `chase savings 2026-01.pdf` goes to the first.
  The client is asked for January's savings statement, and not for the one that's missing.
- `chase corrected.pdf` is still asked for once `chase 2026-03 corrected.pdf` has come.

## 2027-01-08, a second review, at 8e7f151
I looked where the first didn't, with about 300 hand-made names, folders and checklists: ranges, spans
of years, two corrections of one paper, last year's folder inside this year's, files that match both a
document and an account, `not_dates`, and malformed patterns and checklists. On 400 random runs of
closing dates, the requests named just the days that a model of my own did. 3,000 clients with 37
files each take 1.5 s, and 100 accounts that share one pattern take 4 s. Nothing panicked.

The terms are the first review's, and so are the W-2 and Chase. Its five bugs aren't mended yet.

### Bugs, worst first
1. **One statement completes a whole year.** Chase is required for all of 2026, with or without
   `month_first`. The only file is any one of these:

   | File | What it's taken to cover |
   |-|-|
   | `chase 2026 01-12-2026.pdf` | January through December 2026 |
   | `chase 2026 01-05-2027.pdf` | January 2026 through May 2027 |
   | `chase 2026-01-05_2045.pdf`, with a time of day | January 2026 through May 2045 |
   | `chase 1987 03-12-2026.pdf`, with no `not_dates` | March 1987 through December 2026 |

   *Right:* each names one day, so it covers a month at most, or is asked about as
   `chase 2026 01-13-2026.pdf` is. The rest of the year is asked for (SPEC.md, and rule 2). *Seen:* the
   client is silently complete. The first two do it without `closes` too.

   Documents have the like: `W2 2025 02-05-2026.pdf` fills the 2026 W-2, even inside `2025/`, though
   `2025/W2 2025 02-15-2026.pdf` doesn't.
2. **A corrected statement fills a document, and its original still counts.** A document and an
   account both have the pattern `*fidelity*`. The files are `fidelity Q1 2026.pdf` to
   `fidelity Q4 2026.pdf`, `fidelity 1099.pdf` and `fidelity Q1 corrected.pdf`. It's the same with
   `fidelity Q1 corrected 2026.pdf`.

   *Right:* the 1099 fills the document, and the correction is asked about and warned of, as it is when
   there's no document. NOTES.md says that such a statement "is always asked about", and that documents
   "only take an undecided statement if no other file will do". *Seen:* the correction fills the
   document, the 1099 "isn't needed", the old Q1 counts, and the client is silently complete.
3. **An earlier correction replaces a later one.** There's no `date_order`, and the files are
   `W2 corrected 02-15-2027.pdf` and `W2 corrected 03-04-2027.pdf`. The second is later on either
   reading. Likewise `W2 corrected 2027-02-15.pdf` replaces `W2 corrected March 15.pdf`, or with
   `month_first`, `W2 corrected 3-15-27.pdf`.

   *Right:* the later counts (rule 3), or at the least there's a warning, as there is when neither date
   can be read. NOTES.md says that a name that reads two ways "isn't guessed at". *Seen:* February's
   counts, the later one "is replaced by" it, and the client is silently complete.
4. **One fiscal year's bill counts as the next one's.** A document has the pattern `*2026-2027*`. The
   files are `property tax 2025-2026.pdf` and `property tax 2026-2027.pdf`.

   *Right:* the second counts, since only it matches, and the first is neither its copy nor its
   correction. *Seen:* the first counts, the second "isn't needed", and the client is silently
   complete. If a document with `*2025-2026*` is listed next, each bill counts as the other. And
   `property tax 2025-2026 corrected.pdf` replaces both bills, which it doesn't if they're written
   `2025-26` and `2026-27`.
5. **Last year's correction replaces this year's paper.** The files are `W2.pdf`, `2025/W2.pdf` and
   `2025/W2 corrected.pdf`. It's the same with `W2 2025.pdf` and `W2 2025 corrected.pdf`.

   *Right:* `W2.pdf` counts, as it does without the correction. NOTES.md takes it to be for 2026, and
   the correction is for 2025 and has its own original beside it. *Seen:* `W2.pdf` is replaced and asked
   for again, in a request that also says that its replacement "seems to be for other dates". There's a
   warning, unless the checklist has a 2025 W-2 too.

### For the owner to decide
I saw each of these. They follow README.md or NOTES.md, or could be what you want, but could hurt.

**The client is silently complete:**
- **A correction that writes its period another way counts beside its original.** Chase is required
  through March, and has statements up to `chase 2026-03-15.pdf`. `chase March 2026 corrected.pdf`
  leaves that counting, and covers March 16 to 31 for April's missing one. With two quarterly accounts
  that share a pattern, `chase Q1 2026.pdf` and `chase 2026-03-31 corrected.pdf` fill one each.
- **The day of a correction is read as a closing date.** After February's statement,
  `chase corrected on 2026-04-02.pdf` covers a missing March.
- **A rejected file's copy counts, if the decision has no `item`.** Reject `W2.pdf` as last year's, and
  `W2 (1).pdf` fills the W-2. A copy that was sent earlier does too. Should these be warned of?
- **Account numbers from 1900 to 2099 don't tell folders apart** without `not_dates`.
  `x2044/chase Q1 2026 corrected.pdf` replaces `x1987/chase Q1 2026.pdf`, and counts for `*1987*`.
- **Part of a date covers a whole month,** which strains rule 6. That's `chase 2026-03-XX.pdf`, or
  `chase x12 2026-03-12.pdf` with `"not_dates": ["12"]`.
- **A year that's run into other digits isn't seen.** `W22025.pdf`, `W2%202025.pdf` and
  `W2_20250131101500.pdf` each fill the 2026 W-2.
- **Things that aren't papers count.** `W2.lnk` and `W2.bak` count ahead of `W2.pdf`, and
  `$RECYCLE.BIN/W2.pdf` and `W2/thumbs.db` each fill the W-2.
- `W2 Acme.pdf` counts ahead of `W2 Acme re-issued.pdf` and `W2CAcme.pdf`. `W2 Copy B.pdf` and
  `W2 Copy C.pdf` fill two W-2s.

**There's a warning:**
- **A folder's name makes an original replace its correction,** which strains rule 3.
  `Tax docs updated 2027-01-20/W2.pdf` replaces `2027-02-10/W2 corrected.pdf`, and the client is told
  that we have everything.
- A client's folder `garcía` isn't found if its accent is encoded the other way, so they're asked for
  everything. Patterns and decisions take either encoding.
