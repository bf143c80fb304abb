# Notes

## Open questions
- **What is a "partial match"?** It's taken to mean that strptime, or any date, uses only part of
  what a name says, as in `2026-03-45`. Such a name gives no dates, and the request asks about it.
- **Should a name that can be read two ways be guessed at?** It isn't. Asking a client twice costs
  less than filing without a paper.

## Rules that must always hold
1. One file never satisfies two separate checklist items.
2. An account is complete only when every day of its required period is covered.
3. A superseded document is never chosen over its correction.
4. As many single-document items are filled as the files allow.
5. A request names everything that's missing, and no document or day that's been accepted.
6. A date that's only partly readable never counts as covering anything.
