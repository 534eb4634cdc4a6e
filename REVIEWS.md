# Reviews

## 2027-01-08, at 12b3bee
Two bugs, neither of which loses data. None was found in `--keep-removed`.

### What was tried
- `repair`, with and without `--keep-removed`, on 6,000 generated documents in UTF-8, UTF-16 and
  ISO-8859-1, with mixed line ends, entities, IDs and text that resembles markup. Expat read every
  output, and Xerces found it valid just when the exit code was 0. With the option, nothing was lost.
- `check` against Xerces, on 20,000 mutations of a document in four files. They differed on 24: 22 that
  Xerces lets pass with a missing space or an empty IDREFS default, and two that XML allows.
- Real documents and DTDs, a document cut at every byte, a DTD cut short, links, odd paths, a file
  included twice, `repair` piped into itself, closed and full output, and cursors at the edges of tags.
- Both sides of the limits on expansion, work and groups; a million removals, 300,000 levels, a cycle
  of 200,000 entities, and long patterns with many children.

### Bugs
**1. A valid document of 911 KB takes over three minutes to check.** It's a table of 10,000 rows of 20
cells, where a row may have up to 256, written as `(c, c?, c?, …)`.
```
python3 -c "print('<!DOCTYPE t [<!ELEMENT t (row*)><!ELEMENT c EMPTY><!ELEMENT row (c' + ',c?' * 255
  + ')>]><t>' + ('<row>' + '<c/>' * 20 + '</row>') * 10000 + '</t>')" >rows.xml
tmp/main check rows.xml
```
- Right: `valid`, in seconds. NOTES.md accepts ambiguous patterns, and README.md gives about a second
  for a million elements. It warns of the cost of compiling a pattern and of repairs, but this needs
  no repair, and its time grows with the rows. Xerces validates it in 0.3 s.
- Seen: `valid`, after 198 s. With 3,000 rows it takes 67 s, and with `(c+)` for the pattern, 0.1 s.

**2. A tie between two branches can go to the second (minor).**
```
<!DOCTYPE r [<!ELEMENT r (((a, c) | a), b?)><!ELEMENT a EMPTY><!ELEMENT b EMPTY><!ELEMENT c EMPTY>]>
<r><a/><b/><c/></r>
```
- Right: `remove child 2, <b>`. Both branches can keep the `<a>`, at the same cost, and NOTES.md says
  that it then "takes the first branch, and settles later ties within that".
- Seen: `remove child 3, <c>`, which is just as short. With `a+` as the second branch, it removes `<b>`.

### For the owner to decide
Each was seen, could hurt a user, and may be what's wanted. The first three weren't written down.
- **Should `repair` remove a misspelled element that a reference points to?** Where `<s>` is declared
  with an ID, `<ss id="s1">Text</ss><x to="s1"/>` loses its `<ss>`. An undeclared attribute is no ID,
  so rule 11 doesn't protect it. The reference counts as a problem both before and after.
- **Should `repair` go ahead past an undeclared entity?** With `r` declared `(p)` and `&body;` giving
  the `<p/>`, the slip `<r>&bdy;</r>` becomes `<r>&bdy;<p/></r>`, with 1 problem left. Mending the slip
  then leaves a `<p>` too many. If the whole DTD is in the DOCTYPE, that output isn't well-formed
  either, despite rule 9: expat and Xerces refuse it.
- **Should `allowed` say when a file is included twice?** With `r` declared `(t, p)+` and `&s;` the
  file s.xml, which has `<p/>`, `check` on `<r><t/>&s;&s;</r>` says `s.xml:1:1: insert <t> before child
  3`. For `s.xml:1:1`, `allowed` lists only `<p>`, "before child 2". It answers for the first use, and
  doesn't mention the second.
- **Should ordinary text stop `--keep-removed`?** A child such as `<n>run ls --all</n>` holds back its
  parent's whole repair, insertions too. `it can't be written` names neither the child nor the `--`.
  This and the comment that's left as a problem in an `EMPTY` element are NOTES.md's open questions.
- **Should plain `repair` warn when it removes words?** With `p` declared `(#PCDATA)`, `<p>Do <b>not</b>
  open.</p>` becomes `<p>Do  open.</p>`, with exit code 0. The report says only `remove child 1, <b>`.

The owner has already settled that an inserted element's default reference holds no removal back, and
that an undeclared parameter entity gets a document refused. Both work as NOTES.md says.

## 2027-01-08, a second review, at c37d55a
Two more bugs: a slow repair, and a minor one with ties. The code is the same as for the review above.

### What was tried
- All three commands on 21 kinds of large document, each at two sizes: many declarations, attributes,
  IDs, entities and files, and long patterns. Only bug 1 was slow. A 2.2 GB document is repaired too.
- 30,000 generated patterns against a separate model of all four rules for ties. Every repair was the
  best by the first three. Four, all with ambiguous patterns, broke the fourth: three after keeping a
  child in two branches, which NOTES.md provides for, and one as in bug 2.
- 8,000 DTDs split among parameter entities, conditional sections and files in three encodings, with
  every type of attribute, and with and without `standalone`. Xerces and libxml2 read flattened copies.
  The program differed from both on 115, and followed XML in each. In 109, it reported a space that's
  given by a character reference where no text is allowed.
- `allowed` at 3,510 cursors in nested entities and files, with mixed line ends. All were right.
- 500 runs of `repair` while the document, its DTD and an entity's file kept being replaced. Each output
  was right for one version of each file.
- 8,000 documents in one run against a run for each, a document and a DTD from pipes, and odd folders.

### Bugs
**1. A hundred thousand repairs take ten minutes, where a record has 300 optional fields.** Each row of
this 12 MB table has 19 fields, and one `<old/>` that the DTD no longer has.
```
python3 -c "f = ['f%d' % i for i in range(300)]
print('<!DOCTYPE t [<!ELEMENT t (row*)><!ELEMENT row (' + '?,'.join(f) + '?)>'
  + ''.join('<!ELEMENT %s EMPTY>' % n for n in f) + ']><t>'
  + ('<row><' + '/><'.join(f[:19]) + '/><old/></row>') * 100000 + '</t>')" >records.xml
tmp/main repair records.xml >repaired.xml 2>report.txt
```
- Right: the repaired table, in seconds. The ticket for `repair` says "A hundred thousand repairs in one
  document should take seconds". README.md gives about a second for that many, and says that a repair's
  cost "grows with the children times the pattern". It warns of the square only for compiling.
- Seen: the right output, after 598 s. Without the `<old/>`s, `check` takes 4 s. The time grows with the
  square of the pattern: on 1,000 such rows, `check` takes 0.4, 1.4, 5.4 and 25 s for 75, 150, 300 and
  600 fields. Unlike the first review's bug 1, the pattern isn't ambiguous, and valid rows are quick.

**2. After an insertion that suits two branches, a child that could be kept is removed (minor).**
```
<!DOCTYPE r [<!ELEMENT r ((t, b) | (t, a))><!ELEMENT t EMPTY><!ELEMENT a EMPTY><!ELEMENT b EMPTY>]>
<r><a/><b/></r>
```
- Right: insert `<t>`, and `remove child 2, <b>`. The repairs are tied, and README.md's fourth rule keeps
  child 1 if it can. NOTES.md's exception is for a child that two branches can keep, and none can be here.
- Seen: insert `<t>`, and `remove child 1, <a>`, which is just as short. With `(t, (b | a))`, it's right.

### For the owner to decide
Each was seen, could hurt a user, and may be what's wanted.
- **Should `repair` remove content because of a slip in the DTD?** With `r` declared `(t, pp*)` for
  `(t, p*)`, and no `pp` declared, `<r><t>Title</t><p>Body</p></r>` loses its `<p>`, with exit code 0.
  No command says that `pp` is undeclared, and `allowed` offers it. Where an element is declared twice,
  `repair` removes children that fit the second declaration, and only counts a problem left.
- **Should `repair` say when it replaces a misplaced child with an empty one?** With `r` declared
  `(t, p+)`, `<r><p>Body</p><t>Title</t></r>` becomes `<r><t/><p>Body</p></r>`, with exit code 0. The
  report's `insert <t>` and `remove child 2, <t>` could be read as a move, but the title is gone.
- **Should a new ID have a colon?** An inserted `<x:f>` that requires an `xml:id` gets `xml:id="x:f-1"`,
  with exit code 0. That's the ticket's form, but XML's rules for namespaces allow no colon in an ID.
- **Should `standalone="yes"` count when there's no DOCTYPE?** With `--dtd`, such a document gets a
  problem for each element whose children are indented, and for each default that it takes.
- **Should `allowed` reach into `<l/>` from the place that `check` gives?** For `3:1: insert <i> at the
  end`, it answers for the parent of `<l/>`, as it does at each column of that tag. Only a path works.
