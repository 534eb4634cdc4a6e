// The `repair` command.
import server/scenarios { CommandResult, run_command, write_file }
import ../encoding
import ../samples { letters }
import ./harness { manual, refused, repair_of, repaired_as, run_on, with_tool, xml }

test "repair makes the edits, and copies everything else" with scenarios {
  with_tool(() => {
    text = """
      \u{FEFF}<?xml version='1.0' encoding='UTF-8'?>
      <!DOCTYPE manual SYSTEM "d.dtd" [<!ENTITY pump "P&#8209;40">]>
      <manual>
        <title>The &pump; café pump</title>
        <chapter>
          <!-- draft -->
          <para><![CDATA[p < 2]]> &amp; falling</para>
          <list kind='dash' />
          <item><para>Stray &pump;</para></item >
        </chapter>
      </manual>

      """.replace("\n", "\r\n")
    expected = text
      .replace("<item><para>Stray &pump;</para></item >", "")
      .replace("<para><![CDATA[", "<title/><para><![CDATA[")
      .replace("'dash' />", "'dash' ><item><para/></item></list>")
    expect repair_of(manual, text) == repaired_as(expected, [
      "d.xml:7:5: insert <title> before child 1, <para>",
      "d.xml:9:5: remove child 3, <item>",
      "d.xml:8:5: insert <item> at the end",
      "d.xml: 3 edits made, 0 problems left",
    ])
  })
}

test "a valid document comes out identical" with scenarios {
  with_tool(() => {
    text = "<?xml version=\"1.0\"?>\r\n<?page wide?>\n<manual ><title>A&#x20;&lt;b&gt;</title>\r"
      + "<chapter>\t<title></title><list kind = 'a&quot;'><item><para/></item></list></chapter>"
      + "</manual>\n<!-- end -->"
    expect run_on("--dtd d.dtd repair d.xml", manual, text)
      == repaired_as(text, ["d.xml: 0 edits made, 0 problems left"])
  })
}

test "later ties are settled within the first branch that inserts an element" with scenarios {
  with_tool(() => {
    dtd = """
      <!ELEMENT r (s, u, v)><!ELEMENT s ((t, b) | (t, a))><!ELEMENT u (((t, c) | t), b?)>
      <!ELEMENT v ((a | (a, c)), b?)><!ELEMENT t EMPTY>{letters}
      """
    found = repair_of(dtd, xml("r", "\n<s><a/><b/></s>\n<u><b/><c/></u>\n<v><a/><b/><c/></v>\n"))
    expect found.stdout == xml("r", "\n<s><t/><b/></s>\n<u><t/><c/></u>\n<v><a/><b/></v>\n")
    expect found.exit_code == 0 and found.stderr.ends_with("d.xml: 5 edits made, 0 problems left\n")
  })
}

test "repair refuses too much work, and whatever check refuses" with scenarios {
  with_tool(() => {
    var dtd = "<!ELEMENT doc (e18, e18)><!ELEMENT e0 EMPTY><!ENTITY e '12'>"
    for level in 1..=18 { dtd.add("<!ELEMENT e{level} (e{level - 1}, e{level - 1})>") }
    expect repair_of(dtd, xml("doc", "\n")) == refused("d.xml: too much to insert")
    for text in [xml("doc", "\n<a>"), xml("doc", "\n&e;"), "<doc/>", "\u{1}"] {
      outcome = run_on("repair --max-expansion 1 d.xml", dtd, text)
      expect outcome.exit_code == 2 and outcome == run_command("check --max-expansion 1 d.xml")
    }

    expect run_command("repair none.xml") == refused("none.xml: no such file or folder")
  })
}

test "repair refuses a recursive entity, even one that isn't used" with scenarios {
  with_tool(() => {
    dtd = """
      <!ELEMENT r (a)>
      <!ELEMENT a EMPTY>
      <!ELEMENT b EMPTY>
      <!ELEMENT c EMPTY>
      <!ENTITY x "&y;">
      <!ENTITY y "<a/>&z;">
      <!ENTITY z "&y;">
      """
    expect repair_of(dtd, xml("r", ""))
      == refused("d.dtd:5:10: an entity refers to itself: &x; -> &y; -> &z; -> &y;")
  })
}

// What an insertion is filled with.

test "an inserted element gets the children of least work" with scenarios {
  with_tool(() => {
    dtd = """
      <!ELEMENT doc (section, box)><!ELEMENT section (section | (title, para))>
      <!ELEMENT box (title?, (img | list | (para, code) | (code, title))+, para*)>
      <!ELEMENT list (para, para+)>
      <!ELEMENT title (#PCDATA)><!ELEMENT para (#PCDATA)><!ELEMENT code (#PCDATA)>
      <!ELEMENT img EMPTY><!ATTLIST img src CDATA #REQUIRED alt CDATA #REQUIRED>
      """
    expect repair_of(dtd, xml("doc", "\n<section/>\n"))
      == repaired_as(
        xml(
          "doc",
          "\n<section><section><title/><para/></section></section>\n<box><para/><code/></box>",
        ),
        [
          "d.xml:4:1: insert <box> at the end",
          "d.xml:3:1: insert <section> at the end",
          "d.xml: 2 edits made, 0 problems left",
        ],
      )
  })
}

test "a suggestion prefers a plain name, but a filling takes the first as written" with scenarios {
  with_tool(() => {
    dtd = """
      <!ELEMENT r (s, s, u)><!ELEMENT s (b+ | a)>
      <!ELEMENT u ((a | b?), (x | (c, b) | s))>{letters}
      """
    expect repair_of(dtd, xml("r", "\n<s />\n"))
      == repaired_as(xml("r", "\n<s ><a/></s>\n<s><b/></s><u><c/><b/></u>"), [
        "d.xml:4:1: insert <s> at the end",
        "d.xml:4:1: insert <u> at the end",
        "d.xml:3:1: insert <a> at the end",
        "d.xml: 3 edits made, 0 problems left",
      ])
  })
}

test "a new ID is neither an ID nor a reference of the original" with scenarios {
  with_tool(() => {
    dtd = """
      <!ELEMENT doc (step+, figure)><!ELEMENT step (figure, see?)>
      <!ELEMENT figure (img)><!ATTLIST figure key ID #REQUIRED>
      <!ELEMENT img EMPTY><!ATTLIST img src CDATA #REQUIRED>
      <!ELEMENT see EMPTY><!ATTLIST see to IDREF #REQUIRED>
      """
    rest = "<see to=\"figure-3\"/></step>\n<step><figure key=\"figure-1\"><img src=\"a.png\"/></figure></step>\n"
    expect repair_of(dtd, xml("doc", "\n<step>{rest}")) == repaired_as(
      xml(
        "doc",
        "\n<step><figure key=\"figure-2\"><img/></figure>{rest}<figure key=\"figure-4\"><img/></figure>",
      ),
      [
        "d.xml:5:1: insert <figure> at the end",
        "d.xml:3:7: insert <figure> before child 1, <see>",
        "d.xml: 2 edits made, 3 problems left",
      ],
      exit_code: 1,
    )
  })
}

test "a new ID has an underscore for each colon, and is still new" with scenarios {
  with_tool(() => {
    dtd = """
      <!ELEMENT r (x:f, x_f, x:g)><!ATTLIST r id ID #IMPLIED xmlns:x CDATA #FIXED "urn:x">
      <!ELEMENT x:f EMPTY><!ATTLIST x:f xml:id ID #REQUIRED>
      <!ELEMENT x_f EMPTY><!ATTLIST x_f id ID #REQUIRED>
      <!ELEMENT x:g (x:f)><!ATTLIST x:g id ID #REQUIRED>
      """
    text = xml("r", "").replace("<r>", `<r id="x_f-2">`)
    inserted = `<x:f xml:id="x_f-1"/><x_f id="x_f-3"/><x:g id="x_g-1"><x:f xml:id="x_f-4"/></x:g>`
    expect repair_of(dtd, text) == repaired_as(text.replace("</r>", "{inserted}</r>"), [
      "d.xml:2:15: insert <x:f> at the end",
      "d.xml:2:15: insert <x_f> at the end",
      "d.xml:2:15: insert <x:g> at the end",
      "d.xml: 3 edits made, 0 problems left",
    ])
  })
}

test "a name is written in the document's encoding, if that has its characters" with scenarios {
  with_tool(() => {
    write_file("d.dtd", "<!ELEMENT r (s, é)><!ELEMENT s (ж)><!ELEMENT é ANY><!ELEMENT ж ANY>")
    (saved, opening, expected) = each(
      (encoding.Encoding.ascii, "<?xml version='1.0' encoding='ascii'?>", "<r><s/></r>"),
      (
        encoding.Encoding.latin1,
        "<?xml version='1.0' encoding='latin1'?><!--é-->",
        "<r><s/><é/></r>",
      ),
      (encoding.Encoding.big_endian, "\u{FEFF}<!--😀-->", "<r><s><ж/></s><é/></r>"),
      (encoding.Encoding.little_endian, "\u{FEFF}<!--😀-->", "<r><s><ж/></s><é/></r>"),
    )
    write_file("d.xml", saved.encode("{opening}\r\n<r><s/></r>\r"))
    process = scenarios.start_command("repair --dtd d.dtd d.xml")
    expect process.wait_for_exit(10s) == if saved is :ascii | :latin1 { 1 } else { 0 }
    expect process.stdout_bytes() == saved.encode("{opening}\r\n{expected}\r")
    expect process.stderr().contains("it can't be written") == (saved is :ascii | :latin1)
  })
}

// Which repairs are held back, in the order of the reasons.

test "each repair is held back for the first of its reasons" with scenarios {
  with_tool(() => {
    dtd = """
      <!ELEMENT r (s*, t*)><!ATTLIST r to IDREFS #IMPLIED>
      <!ELEMENT s (a, x)><!ELEMENT t (#PCDATA)>{letters}
      <!ATTLIST b id ID #IMPLIED><!ENTITY c "<c/>">
      """
    children = """
      <s>]]<b id="p"/>><a/>&c;&no;</s>
      <s>]]<b id="q"/>><a/>&c;</s>
      <s>]]<b id="u"/>><a/></s>
      <t>]]<b id="v"/>></t>
      <t>]]<b/>></t>
      """
    text = xml("r", "\n{children}\n").replace("<r>", `<r to="p q u v">`)
    expect repair_of(dtd, text) == repaired_as(
      text,
      [
        "d.xml:3:1: <s> is left as it is: the entity &no; isn't declared",
        "d.xml:4:1: <s> is left as it is: an edit is inside an entity",
        "d.xml:5:1: <s> is left as it is: <x> can't be finished",
        `d.xml:6:1: <t> is left as it is: the ID "v" is referred to`,
        "d.xml:7:1: <t> is left as it is: it can't be written",
        "d.xml: 0 edits made, 9 problems left",
      ],
      exit_code: 1,
    )
  })
}

test "a misspelled entity doesn't cost the paragraph beside it" with scenarios {
  with_tool(() => {
    text = "<!DOCTYPE r [<!ELEMENT r (h, d, p)*><!ELEMENT h EMPTY><!ELEMENT d EMPTY>"
      + "<!ELEMENT p (#PCDATA)><!ENTITY head \"<h/><d/>\">]>\n<r>&haed;<p>Body</p></r>\n"
    expect repair_of("", text) == repaired_as(
      text,
      [
        "d.xml:2:1: <r> is left as it is: the entity &haed; isn't declared",
        "d.xml: 0 edits made, 2 problems left",
      ],
      exit_code: 1,
    )
    expect run_command("check d.xml").stdout.ends_with("d.xml: 2 problems\n")
  })
}

test "the first undeclared entity is named, even if another entity leads to it" with scenarios {
  with_tool(() => {
    dtd = "<!ELEMENT r (h, x)><!ELEMENT h EMPTY><!ENTITY front \"<h/>&one;\">"
    text = xml("r", "&front;&two;")
    expect repair_of(dtd, text) == repaired_as(
      text,
      [
        "d.xml:2:1: <r> is left as it is: the entity &one; isn't declared",
        "d.xml: 0 edits made, 3 problems left",
      ],
      exit_code: 1,
    )
  })
}

test "edits go beside an entity's reference, and never inside the entity" with scenarios {
  with_tool(() => {
    write_file("one.xml", "<!-- one -->\n<chapter><para>No title</para></chapter>\n")
    subset = """
       [
      <!ENTITY one SYSTEM "one.xml">
      <!ENTITY head "<title>Two</title>">
      ]
      """
    text = xml("manual", "\n&one;\n<chapter>&head;</chapter>\n", subset)
    expect repair_of(manual, text) == repaired_as(
      text.replace("&one;", "<title/>&one;").replace("&head;", "&head;<para/>"),
      [
        "one.xml:2:1: insert <title> before child 1, <chapter>",
        "one.xml:2:1: <chapter> is left as it is: an edit is inside an entity",
        "d.xml:7:16: insert <para> at the end",
        "d.xml: 2 edits made, 1 problem left",
      ],
      exit_code: 1,
    )
  })
}

test "a repair that can't be finished isn't begun" with scenarios {
  with_tool(() => {
    dtd = "<!ELEMENT doc (r, s)><!ELEMENT r (a, x)><!ELEMENT s (a)><!ELEMENT a (#PCDATA)>"
    expect repair_of(dtd, xml("doc", "\n<r></r>\n<s>text</s>\n")) == repaired_as(
      xml("doc", "\n<r></r>\n<s>text<a/></s>\n"),
      [
        "d.xml:3:1: <r> is left as it is: <x> can't be finished",
        "d.xml:4:8: insert <a> at the end",
        "d.xml: 1 edit made, 2 problems left",
      ],
      exit_code: 1,
    )
  })
}

test "an ID that's referred to from outside stays, and repairs inside go ahead" with scenarios {
  with_tool(() => {
    text = xml(
      "manual",
      """
        <title>Pump</title>
        <chapter>
        <section id="s1"><para>Kept</para></section>
        <para>See <xref to="s1"/>.</para>
        <para>More</para>
        </chapter>
        <chapter><title>Two</title><para>One</para>
        <section id="s2"><para>Here: <xref to="s2"/></para></section>
        <para>Two</para><para>Three</para>
        </chapter>

        """,
    )
    expected = text
      .replace("<para>Kept", "<title/><para>Kept")
      .replace(`<section id="s2"><para>Here: <xref to="s2"/></para></section>`, "")
    expect repair_of(manual, text) == repaired_as(
      expected,
      [
        `d.xml:3:1: <chapter> is left as it is: the ID "s1" is referred to`,
        "d.xml:4:18: insert <title> before child 1, <para>",
        "d.xml:9:1: remove child 3, <section>",
        "d.xml: 2 edits made, 1 problem left",
      ],
      exit_code: 1,
    )
  })
}

test "an inserted element's default reference holds no removal back" with scenarios {
  with_tool(() => {
    dtd = """
      <!ELEMENT doc (see)><!ELEMENT see EMPTY><!ATTLIST see to IDREF 'n1'>
      <!ELEMENT note EMPTY><!ATTLIST note id ID #IMPLIED>
      """
    expect repair_of(dtd, xml("doc", "\n<note id='n1'/>")) == repaired_as(
      xml("doc", "\n<see/>"),
      [
        "d.xml:3:1: insert <see> before child 1, <note>",
        "d.xml:3:1: remove child 1, <note>",
        "d.xml: 2 edits made, 1 problem left",
      ],
      exit_code: 1,
    )
  })
}

test "an ID in repair's report can't add a line, or be of any length" with scenarios {
  with_tool(() => {
    dtd = "<!ELEMENT doc EMPTY><!ATTLIST a id ID #IMPLIED to IDREF #IMPLIED>"
    id = "&#10;{"x".repeat(159)}"
    outcome = repair_of(dtd, xml("doc", "\n<a id='{id}x'/><a to='{id}x'/>"))
    expect outcome.stderr.lines()[0]
      == "d.xml:2:1: <doc> is left as it is: the ID \"{id}...\" is referred to"
  })
}
