# Notes

## Open questions about the spec
- **What is a "local" text entity?** It could mean one whose text is in its declaration, or one in a
  file on this machine. Both are expanded. Nothing is ever fetched from a URL.
- **What is the size limit?** The spec gives no number. It's 10,000,000 bytes for each document, and
  `--max-expansion` changes it.
- **Is a recursive entity refused if nothing uses it?** Yes for a general entity, although other XML
  parsers let it pass, since the spec makes no exception.
- **What is "allowed" after children that already break the pattern?** What could come next once the
  suggested edits before that position are made.

## Rules that must always hold
1. If I make the suggested edits, the element's children fit its pattern.
2. No shorter list of insertions and removals would have done, so children that fit are left alone.
3. Every duplicate identifier, and every reference to a missing one, is reported, whatever else is
   invalid in the document.
4. A recursive entity is refused, with its chain of names.
5. Entities never expand beyond the size limit. One that would is refused, with its chain of names.
6. What's listed as allowed at a position is just what the pattern lets come next.
