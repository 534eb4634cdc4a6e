// The `check` command: its report, and which repair it suggests.
import server/scenarios { CommandResult, run_command, write_file }
import ../samples { letters }
import ./harness { parts, printed, refused, run_on, with_tool, xml }

test "a quoted value can't add a line to the report, or act on the terminal" with scenarios {
  with_tool(() => {
    write_file(
      "a.xml",
      "<!DOCTYPE a [<!ELEMENT a ANY><!ATTLIST a b CDATA #FIXED ''>]>\n<a b='&#10;a.xml: valid&#155;'/>",
    )
    expect run_command("check a.xml").stdout.lines() == [
      `a.xml:2:4: the attribute b of <a> is "&#10;a.xml: valid&#155;", but is fixed as ""`,
      "a.xml: 1 problem",
    ]
  })
}

test "each duplicate ID and missing name is reported, even two IDs on one element" with scenarios {
  with_tool(() => {
    write_file(
      "bad.xml",
      """
        <!DOCTYPE r [<!ELEMENT r (s*)><!ELEMENT s EMPTY>
        <!ATTLIST s id ID #IMPLIED to IDREFS "home"
        key ID #IMPLIED>]>
        <r>
        <s id="x" key="x" to="x"/>
        <s id=" x " to="y x y"/>
        <s/>
        </r>

        """,
    )
    write_file("good.xml", "<!DOCTYPE r [<!ELEMENT r EMPTY>]>\n<r/>\n")
    report = """
      bad.xml:3:1: <s> can have only one ID attribute, and key is another
      bad.xml:5:11: the attribute key of <s> is "x", which is already the ID of <s> at bad.xml:5:4
      bad.xml:6:4: the attribute id of <s> is "x", which is already the ID of <s> at bad.xml:5:4
      bad.xml:6:13: the attribute to of <s> is "y", which no element has as its ID
      bad.xml:7:1: the attribute to of <s> is "home", which no element has as its ID
      bad.xml: 5 problems
      good.xml: valid

      """
    expect run_command("check bad.xml none.xml good.xml")
      == CommandResult { ..refused("none.xml: no such file or folder"), stdout: report }
  })
}

test "the declarations that --dtd names are external, even with no DOCTYPE" with scenarios {
  with_tool(() => {
    dtd = `<!ELEMENT r (a)><!ATTLIST a kind (x | y) "x">` + letters
    text = "<?xml version=\"1.0\" standalone=\"yes\"?>\n<r>\n<a/>\n</r>\n"
    complaint = "the document says that it's standalone, but needs an external declaration"
    expect printed(run_on("--dtd d.dtd check d.xml", dtd, text), exit_code: 1) == [
      "d.xml:2:1: {complaint} to ignore the spaces in <r>",
      "d.xml:3:1: {complaint} for the default of kind",
      "d.xml: 2 problems",
    ]
  })
}

// The children begin on line 3.
fn advice(dtd: Str, root: Str, children: Str = "") -> List<Text> {
  printed(run_on("check d.xml", dtd, xml(root, "\n{children}")), exit_code: 1)
}

test "a repair doesn't insert an element that needs it again, if another would do" with scenarios {
  with_tool(() => {
    expect advice("<!ELEMENT section (section | para)+><!ELEMENT para (#PCDATA)>", "section") == [
      "d.xml:2:1: the children of <section> don't fit (section | para)+; the shortest repair is 1 edit:",
      "  d.xml:3:1: insert <para> at the end",
      "d.xml: 1 problem",
    ]
  })
}

test "an undeclared element is only inserted to make a repair shorter" with scenarios {
  with_tool(() => {
    dtd =
      "<!ELEMENT doc (r, s)><!ELEMENT r (a+ | x)><!ELEMENT s (x | (a, a))><!ELEMENT a (#PCDATA)>"
    expect advice(dtd, "doc", "<r>\n</r>\n<s>\n</s>\n") == [
      "d.xml:3:1: the children of <r> don't fit (a+ | x); the shortest repair is 1 edit:",
      "  d.xml:4:1: insert <a> at the end",
      "d.xml:5:1: the children of <s> don't fit (x | (a, a)); the shortest repair is 1 edit:",
      "  d.xml:6:1: insert <x> at the end (the DTD has to declare <x> too)",
      "d.xml: 2 problems",
    ]
  })
}

test "of equally short repairs, the one with the least work is suggested" with scenarios {
  with_tool(() => {
    expect advice("<!ELEMENT cell (img | list | para | code)>{parts}", "cell") == [
      "d.xml:2:1: the children of <cell> don't fit (img | list | para | code); the shortest repair is 1 edit:",
      "  d.xml:3:1: insert <para> at the end",
      "d.xml: 1 problem",
    ]
    expect advice("<!ELEMENT step ((title, figure) | (list, para))>{parts}", "step") == [
      "d.xml:2:1: the children of <step> don't fit ((title, figure) | (list, para)); the shortest repair is 2 edits:",
      "  d.xml:3:1: insert <list> at the end",
      "  d.xml:3:1: insert <para> at the end",
      "d.xml: 1 problem",
    ]

    var dtd = "<!ELEMENT r ((e70 | e3), (x | e70))><!ELEMENT e0 (#PCDATA)>"
    for level in 1..=70 { dtd.add("<!ELEMENT e{level} (e{level - 1}, e{level - 1})>") }
    expect advice(dtd, "r") == [
      "d.xml:2:1: the children of <r> don't fit ((e70 | e3), (x | e70)); the shortest repair is 2 edits:",
      "  d.xml:3:1: insert <e3> at the end",
      "  d.xml:3:1: insert <e70> at the end",
      "d.xml: 1 problem",
    ]
  })
}

test "a removal beats an insertion only if that couldn't be finished" with scenarios {
  with_tool(() => {
    terms = "<!ELEMENT terms (term, def)*><!ELEMENT term (#PCDATA)><!ELEMENT def (term, def)>"
    expect advice(terms, "terms", "<term/>\n") == [
      "d.xml:2:1: the children of <terms> don't fit (term, def)*; the shortest repair is 1 edit:",
      "  d.xml:3:1: remove child 1, <term>",
      "d.xml: 1 problem",
    ]
    note = "<!ELEMENT note (para | (head, para+))>{parts}"
    expect advice(note, "note", "<para>One</para>\n<para>Two</para>\n") == [
      "d.xml:2:1: the children of <note> don't fit (para | (head, para+)); the shortest repair is 1 edit:",
      "  d.xml:3:1: insert <head> before child 1, <para>",
      "d.xml: 1 problem",
    ]
  })
}

test "a tie between two branches that can keep a child goes to the first" with scenarios {
  with_tool(() => {
    dtd = "<!ELEMENT r (((a, c) | a), b?)>{letters}"
    expect printed(run_on("check d.xml", dtd, xml("r", "<a/><b/><c/>")), exit_code: 1) == [
      "d.xml:2:1: the children of <r> don't fit (((a, c) | a), b?); the shortest repair is 1 edit:",
      "  d.xml:2:8: remove child 2, <b>",
      "d.xml: 1 problem",
    ]
  })
}
