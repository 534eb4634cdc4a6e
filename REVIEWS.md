# Reviews

## 2027-01-08, at 12b3bee
Two bugs, neither of which loses data. None was found in `--keep-removed`.

### What was tried
- `repair`, with and without `--keep-removed`, on 6,000 generated documents in UTF-8, UTF-16 and
  ISO-8859-1, with mixed line ends, entities, IDs and text that resembles markup. Expat read every
  output, and Xerces found it valid just when the exit code was 0. With the option, nothing was lost.
- `check` against Xerces, on 20,000 mutations of a document in four files. They differed on 24: 22 that
  Xerces lets pass with a missing space or an empty IDREFS default, and two that XML allows.
- Real documents and DTDs, a document cut at every byte, a DTD cut short, links, odd paths, a file
  included twice, `repair` piped into itself, closed and full output, and cursors at the edges of tags.
- Both sides of the limits on expansion, work and groups; a million removals, 300,000 levels, a cycle
  of 200,000 entities, and long patterns with many children.

### Bugs
**1. A valid document of 911 KB takes over three minutes to check.** It's a table of 10,000 rows of 20
cells, where a row may have up to 256, written as `(c, c?, c?, …)`.
```
python3 -c "print('<!DOCTYPE t [<!ELEMENT t (row*)><!ELEMENT c EMPTY><!ELEMENT row (c' + ',c?' * 255
  + ')>]><t>' + ('<row>' + '<c/>' * 20 + '</row>') * 10000 + '</t>')" >rows.xml
tmp/main check rows.xml
```
- Right: `valid`, in seconds. NOTES.md accepts ambiguous patterns, and README.md gives about a second
  for a million elements. It warns of the cost of compiling a pattern and of repairs, but this needs
  no repair, and its time grows with the rows. Xerces validates it in 0.3 s.
- Seen: `valid`, after 198 s. With 3,000 rows it takes 67 s, and with `(c+)` for the pattern, 0.1 s.

**2. A tie between two branches can go to the second (minor).**
```
<!DOCTYPE r [<!ELEMENT r (((a, c) | a), b?)><!ELEMENT a EMPTY><!ELEMENT b EMPTY><!ELEMENT c EMPTY>]>
<r><a/><b/><c/></r>
```
- Right: `remove child 2, <b>`. Both branches can keep the `<a>`, at the same cost, and NOTES.md says
  that it then "takes the first branch, and settles later ties within that".
- Seen: `remove child 3, <c>`, which is just as short. With `a+` as the second branch, it removes `<b>`.

### For the owner to decide
Each was seen, could hurt a user, and may be what's wanted. The first three weren't written down.
- **Should `repair` remove a misspelled element that a reference points to?** Where `<s>` is declared
  with an ID, `<ss id="s1">Text</ss><x to="s1"/>` loses its `<ss>`. An undeclared attribute is no ID,
  so rule 11 doesn't protect it. The reference counts as a problem both before and after.
- **Should `repair` go ahead past an undeclared entity?** With `r` declared `(p)` and `&body;` giving
  the `<p/>`, the slip `<r>&bdy;</r>` becomes `<r>&bdy;<p/></r>`, with 1 problem left. Mending the slip
  then leaves a `<p>` too many. If the whole DTD is in the DOCTYPE, that output isn't well-formed
  either, despite rule 9: expat and Xerces refuse it.
- **Should `allowed` say when a file is included twice?** With `r` declared `(t, p)+` and `&s;` the
  file s.xml, which has `<p/>`, `check` on `<r><t/>&s;&s;</r>` says `s.xml:1:1: insert <t> before child
  3`. For `s.xml:1:1`, `allowed` lists only `<p>`, "before child 2". It answers for the first use, and
  doesn't mention the second.
- **Should ordinary text stop `--keep-removed`?** A child such as `<n>run ls --all</n>` holds back its
  parent's whole repair, insertions too. `it can't be written` names neither the child nor the `--`.
  This and the comment that's left as a problem in an `EMPTY` element are NOTES.md's open questions.
- **Should plain `repair` warn when it removes words?** With `p` declared `(#PCDATA)`, `<p>Do <b>not</b>
  open.</p>` becomes `<p>Do  open.</p>`, with exit code 0. The report says only `remove child 1, <b>`.

The owner has already settled that an inserted element's default reference holds no removal back, and
that an undeclared parameter entity gets a document refused. Both work as NOTES.md says.
