# Notes

## Rules that must always hold
1. If I make the suggested edits, the element's children fit its pattern.
2. No shorter list of insertions and removals would have done, so children that fit are left alone.
3. Every duplicate identifier, and every reference to a missing one, is reported, whatever else is
   invalid in the document.
4. A recursive entity is refused, with its chain of names.
5. Entities never expand beyond the size limit. One that would is refused, with its chain of names.
6. What's listed as allowed at a position is just what the pattern lets come next.
7. If some shortest repair inserts only elements that can be finished, so does the one that I'm given.
8. What `allowed` lists after a break agrees with the repair that `check` suggests.
9. What `repair` prints is well-formed, and every declared element in it has children that fit, unless
   I was told that it was left as it is. A reference to an undeclared entity is the one exception to
   well-formed output: it's copied, and counts as a problem left.
10. `repair` changes no byte outside the edits that it reports, so a valid document comes out identical.
11. Every ID that `repair` writes is new and has no colon, and it never removes one that's still
    referred to.
12. With `--keep-removed`, nothing that I wrote is lost: each child that's reported as removed is in the
    output, byte for byte, in its place.
13. `repair` never edits an element's children when an undeclared entity among them could have made
    them fit.

## Other rules
- A document that isn't well-formed, or needs a file that can't be read, is refused at the first such
  fault, and nothing else is reported for it.
- Local entities include files. A document may name any regular file that its user can read, and a
  message may quote from it. One that it names as its DTD is read whole, whatever its size.
- The size limit is 10,000,000 bytes for each document, unless `--max-expansion` changes it. It counts
  an entity's text at each use, with the references in it. It covers parameter entities and entities'
  files, but not the document or the DTD's own file. A file counts as UTF-8 with LF line ends,
  including any `<?xml …?>`. An attribute's default counts once, where it's declared.
- Patterns and reports have no limit on their size. README.md says what that can cost.
- An unused recursive entity is refused if it's a general entity with its text in its declaration.
  Other recursion is refused when it's expanded.
- A parameter entity that's used in its own declaration is refused as recursive. That chain begins
  and ends with it, and has any entities in between.
- An ID or IDREF that isn't a name is a problem of its own. It's still compared with the others,
  without the spaces at its ends, and with each run of spaces as one.
- A message shows the first 160 characters of a value or a pattern, and then `...`.
- A relative file name starts from the folder of the file that declares it. Catalogs aren't used.
- An undeclared general entity is a problem, and checking goes on. A parameter entity that's broken,
  or used before it's declared, gets the document refused, with no chain.
- After children that break the pattern, `allowed` lists what could come next once the suggested edits
  before that position are made. The children after a position don't narrow its list.
- A suggestion to insert an element says so if that element isn't declared.
- An edit inside an entity is meant for that one use of it.
- Text where none is allowed is a problem of its own, and doesn't count as an edit.
- An ambiguous pattern, such as `((a, b) | (a, c))`, is accepted with no warning.
- A pattern's groups may be nested 128 deep. Elements may be nested to any depth.
- Files may be in UTF-8, UTF-16 with a byte order mark, ISO-8859-1 or US-ASCII. One whose mark or
  bytes contradict the encoding that it declares is refused. Columns count characters.
- Names are compared as they're written, with no handling of namespaces or `xml:space`.
- Declarations of the five predefined entities, such as `lt`, are ignored.
- A line and column inside a tag stand for the position after that tag.
- `repair` holds back the removal of an ID that's referred to even if another element has the same ID,
  or if the reference is being removed too. It goes by the original, so an inserted element's default
  reference holds no removal back, and counts among the problems left if its ID is gone.
- Where one entity uses another, `repair` can only insert before the first child that the outermost
  reference gives.
- A removal that would join text into `]]>` can't be written. Nor can an insertion if the encoding
  lacks a character of any name in it, including its children's and its ID attributes'.
- With `--keep-removed`, a child that has `--` in it can't go in a comment (rule 9), and may not be
  altered or dropped (rule 12). So its parent is left as it is, with `it can't be written`, though
  plain `repair` would make that repair.
- With `--keep-removed`, the other rules apply to the output with its comments. So the `<b/>` in
  `]]<b/>>` is removed, since its comment keeps the text apart. And a comment in an `EMPTY` element is
  written, and counts as a problem left, since `check` would report it.
- An inserted element that's declared with several `#REQUIRED` IDs gets a new value for each.
- A document that says it's ISO-10646-UCS-2 is read and written as UTF-16.
- Work that's held back, or is inside a removed child, doesn't count toward `too much to insert`.
- `repair` counts the problems left against the DTD and entities' files as it first read them.
- `repair` prints its report after the document, and not at all if the document was lost.
