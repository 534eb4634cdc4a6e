# Notes

## Rules that must always hold
1. If I make the suggested edits, the element's children fit its pattern. No shorter list of insertions
   and removals would have done, so children that fit are left alone.
2. If some shortest repair inserts only elements that can be finished, so does the one that I'm given.
3. Every duplicate identifier, and every reference to a missing one, is reported, whatever else is
   invalid in the document.
4. Entities never expand beyond the size limit. One that would, or that's recursive, is refused with its
   chain of names.
5. What's listed as allowed at a position is just what the pattern lets come next. After a break, it
   agrees with the repair that `check` suggests.
6. What `repair` prints is well-formed, and every declared element in it has children that fit, unless
   I was told that it was left as it is. A reference to an undeclared entity is the one exception to
   well-formed output.
7. `repair` changes no byte outside the edits that it reports, so a valid document comes out identical.
8. Every ID that `repair` writes is new and has no colon, and it never removes one that's still
   referred to.
9. With `--keep-removed`, nothing that I wrote is lost: each child that's reported as removed is in the
   output, byte for byte, in its place.
10. `repair` never edits an element's children when an undeclared entity among them could have made
    them fit.

## Other rules

### Reading
- A document that isn't well-formed, or needs a file that can't be read, is refused at the first such
  fault, and nothing else is reported for it.
- Files may be in UTF-8, UTF-16 with a byte order mark, ISO-8859-1 or US-ASCII. One that says it's
  ISO-10646-UCS-2 is read and written as UTF-16. One whose mark or bytes contradict the encoding that it
  declares is refused.
- A relative file name starts from the folder of the file that declares it. Catalogs aren't used.
- Names are compared as they're written, with no handling of namespaces or `xml:space`.
- A pattern's groups may be nested 128 deep. Elements may be nested to any depth.
- An ambiguous pattern, such as `((a, b) | (a, c))`, is accepted with no warning.

### Entities
- The size limit counts an entity's text with the references in it. It covers parameter entities and
  entities' files, but not the document or the DTD's own file, which is read whole whatever its size.
  A file counts as UTF-8 with LF line ends, including any `<?xml …?>`. An attribute's default counts once,
  where it's declared.
- Recursion through a file or a parameter entity is refused when it's expanded. A parameter entity
  that's used in its own declaration is refused as recursive too, with a chain that begins and ends
  with it, and has any entities in between.
- An undeclared general entity is a problem, and checking goes on. A parameter entity that's broken,
  or used before it's declared, gets the document refused, with no chain.
- Declarations of the five predefined entities, such as `lt`, are ignored.

### `check` and `allowed`
- An ID or IDREF that isn't a name is a problem of its own, and is still compared with the others.
- Text where none is allowed is a problem of its own, and doesn't count as an edit.
- An edit inside an entity is meant for that one use of it.
- A message shows the first 160 characters of a value or a pattern, and then `...`.
- Columns count characters. A line and column inside a tag stand for the position after that tag.
- The children after a position don't narrow what `allowed` lists for it.

### `repair`
- The removal of an ID that's referred to is held back even if another element has the same ID, or if
  the reference is being removed too.
- Where one entity uses another, it can only insert before the first child that the outermost
  reference gives.
- A removal that would join text into `]]>` can't be written. With `--keep-removed` it can, since the
  rules apply to the output with its comments, and the comment keeps the text apart.
- The names that an insertion needs the encoding to have include its children's and its ID attributes'.
- An inserted element that's declared with several `#REQUIRED` IDs gets a new value for each.
- Work that's held back, or is inside a removed child, doesn't count toward `too much to insert`.
- The problems left are counted against the DTD and entities' files as they were first read.
- The report is printed after the document, and not at all if the document was lost.
