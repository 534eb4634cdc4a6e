// The `repair` command with --keep-removed.
import server/scenarios { CommandResult, run_command, write_file }
import ../encoding
import ../samples { letters }
import ./harness { manual, repair_of, repaired_as, run_on, with_tool, xml }

fn keeping(dtd: Str, text: Str) -> CommandResult {
  run_on("--keep-removed repair d.xml", dtd, text)
}

// The chapters begin on line 3.
fn manual_of(chapters: Str, subset: Str = "") -> Text {
  xml("manual", "<title>Pump</title>\n{chapters}\n", subset)
}

test "a removed child is kept as a comment, wherever the option is given" with scenarios {
  with_tool(() => {
    note = "<note><title>Take care</title><para>Mind the spring.</para></note>"
    text = manual_of("""
      <chapter>
        <title>Seals</title>
        <para>Lift the cover.</para>
        {note}
        <para>Replace the seal.</para>
        <para>Refit the cover.</para>
      </chapter>
      """)
    command = each(
      "--keep-removed repair d.xml",
      "repair d.xml --keep-removed",
      "--dtd d.dtd repair --keep-removed d.xml",
    )
    expect run_on(command, manual, text) == repaired_as(text.replace(note, "<!--{note}-->"), [
      "d.xml:6:3: remove child 3, <note> (kept as a comment)",
      "d.xml: 1 edit made, 0 problems left",
    ])
  })
}

test "a kept child has its own line ends and references, and isn't repaired" with scenarios {
  with_tool(() => {
    note = "<note kind = 'café'>\r\n\t<para>The &pump; at <![CDATA[p < 2]]> &amp; falling</para>\n"
      + "<list/>\r\n</note >"
    text = "\u{FEFF}<!DOCTYPE manual SYSTEM \"d.dtd\" [<!ENTITY pump \"P&#8209;40\">]>\r\n"
      + "<manual><title>Pump</title>\r\n{note}\r\n"
      + "<chapter><title>One</title><list></list></chapter>\r\n</manual>\r\n"
    expected = text.replace(note, "<!--{note}-->").replace("<list>", "<list><item><para/></item>")
    expect keeping(manual, text) == repaired_as(expected, [
      "d.xml:3:1: remove child 2, <note> (kept as a comment)",
      "d.xml:7:34: insert <item> at the end",
      "d.xml: 2 edits made, 0 problems left",
    ])
  })
}

test "a child is kept byte for byte in any encoding" with scenarios {
  with_tool(() => {
    write_file("d.dtd", "<!ELEMENT r (#PCDATA)>")

    // In UTF-16, U+2D2D has the bytes that two hyphens have in UTF-8.
    (saved, opening, text) = each(
      (encoding.Encoding.ascii, "<?xml version='1.0' encoding='ascii'?>", "&#233;"),
      (encoding.Encoding.latin1, "<?xml version='1.0' encoding='latin1'?>", "é"),
      (encoding.Encoding.big_endian, "\u{FEFF}", "😀\u{2D2D}"),
      (encoding.Encoding.little_endian, "\u{FEFF}", "😀\u{2D2D}"),
    )
    child = "<s\r\n>\r{text}\n\r\n</s>"
    write_file("d.xml", saved.encode("{opening}\r\n<r>\r{child}\n</r>"))
    process = scenarios.start_command("repair --keep-removed --dtd d.dtd d.xml")
    expect process.wait_for_exit(10s) == 0
    expect process.stdout_bytes() == saved.encode("{opening}\r\n<r>\r<!--{child}-->\n</r>")
  })
}

test "each child gets its own comment, after any insertion, and only once" with scenarios {
  with_tool(() => {
    text =
      manual_of("<chapter><titel>Seals</titel><para>Do <b>not</b><br/> force it.</para></chapter>")
    expected = manual_of(
      "<chapter><title/><!--<titel>Seals</titel>-->"
        + "<para>Do <!--<b>not</b>--><!--<br/>--> force it.</para></chapter>"
    )
    expect keeping(manual, text) == repaired_as(expected, [
      "d.xml:3:10: insert <title> before child 1, <titel>",
      "d.xml:3:10: remove child 1, <titel> (kept as a comment)",
      "d.xml:3:39: remove child 1, <b> (kept as a comment)",
      "d.xml:3:49: remove child 2, <br> (kept as a comment)",
      "d.xml: 4 edits made, 0 problems left",
    ])
    expect keeping(manual, expected)
      == repaired_as(expected, ["d.xml: 0 edits made, 0 problems left"])
  })
}

test "IDs and references in comments are no problem, and aren't used again" with scenarios {
  with_tool(() => {
    dtd = """
      <!ELEMENT doc (step+)><!ELEMENT step (figure)>
      <!ELEMENT figure EMPTY><!ATTLIST figure key ID #REQUIRED>
      <!ELEMENT see EMPTY><!ATTLIST see to IDREF #REQUIRED>
      """
    first = `<figure key="a"/>`
    extra = [`<figure key="figure-1"/>`, first, `<see to="nowhere"/>`]
    kept = extra.map(child => "<!--{child}-->").join("")
    expect keeping(dtd, xml("doc", "\n<step>{first}{extra.join("")}</step>\n<step></step>\n"))
      == repaired_as(
        xml("doc", "\n<step>{first}{kept}</step>\n<step><figure key=\"figure-2\"/></step>\n"),
        [
          "d.xml:3:24: remove child 2, <figure> (kept as a comment)",
          "d.xml:3:48: remove child 3, <figure> (kept as a comment)",
          "d.xml:3:65: remove child 4, <see> (kept as a comment)",
          "d.xml:4:7: insert <figure> at the end",
          "d.xml: 4 edits made, 0 problems left",
        ],
      )
  })
}

test "a child whose ID is referred to isn't put in a comment" with scenarios {
  with_tool(() => {
    text = manual_of("""
      <chapter><title>One</title>
      <note id="n1"><title>Care</title><title>Twice</title><para>Hot</para></note>
      <para>See <xref to="n1"/>.</para>
      </chapter>
      """)
    expect keeping(manual, text) == repaired_as(
      text.replace("<title>Twice</title>", "<!--<title>Twice</title>-->"),
      [
        `d.xml:3:1: <chapter> is left as it is: the ID "n1" is referred to`,
        "d.xml:4:34: remove child 2, <title> (kept as a comment)",
        "d.xml: 1 edit made, 1 problem left",
      ],
      exit_code: 1,
    )
  })
}

test "a child that an entity gives isn't put in a comment, but one that uses it is" with scenarios {
  with_tool(() => {
    text = manual_of(
      "<chapter><title>One</title>\n<list><item>&hot;</item>&hot;</list>\n<item>&hot;</item>\n</chapter>",
      subset: ` [<!ENTITY hot "<para>Hot</para>">]`,
    )
    expect keeping(manual, text) == repaired_as(
      text.replace("\n<item>&hot;</item>", "\n<!--<item>&hot;</item>-->"),
      [
        "d.xml:5:1: remove child 3, <item> (kept as a comment)",
        "d.xml:4:1: <list> is left as it is: an edit is inside an entity",
        "d.xml: 1 edit made, 1 problem left",
      ],
      exit_code: 1,
    )
  })
}

test "a child with two hyphens stays, and a comment in an EMPTY element is a problem"
    with scenarios {
  with_tool(() => {
    text = manual_of("""
      <chapter><title>One<para><!-- why? --></para></title>
      <para><xref to="n1"><i/></xref></para><note id="n1"><title/><para/></note></chapter>
      """)
    expect keeping(manual, text) == repaired_as(
      text.replace("<i/>", "<!--<i/>-->"),
      [
        "d.xml:3:10: <title> is left as it is: it can't be written",
        "d.xml:4:21: remove child 1, <i> (kept as a comment)",
        "d.xml: 1 edit made, 2 problems left",
      ],
      exit_code: 1,
    )
    expect repair_of(manual, text).exit_code == 0
  })
}

test "a repair goes ahead inside a child that stays, and a comment keeps text apart"
    with scenarios {
  with_tool(() => {
    dtd = "<!ELEMENT r (t*, a)><!ELEMENT t (#PCDATA)>{letters}"
    text = xml("r", "\n<t><b/><t>x--y<c/></t></t>\n<t>]]<b/>></t>\n<a><c/></a>\n")
    expect keeping(dtd, text) == repaired_as(
      text.replace("<c/>", "<!--<c/>-->").replace("]]<b/>", "]]<!--<b/>-->"),
      [
        "d.xml:3:1: <t> is left as it is: it can't be written",
        "d.xml:3:15: remove child 1, <c> (kept as a comment)",
        "d.xml:4:6: remove child 1, <b> (kept as a comment)",
        "d.xml:5:4: remove child 1, <c> (kept as a comment)",
        "d.xml: 3 edits made, 2 problems left",
      ],
      exit_code: 1,
    )
  })
}

test "an undeclared entity in an attribute, a child or mixed content holds nothing back"
    with scenarios {
  with_tool(() => {
    dtd = """
      <!ELEMENT r (s+)><!ELEMENT s (h, p+, s*)><!ATTLIST s k CDATA #IMPLIED>
      <!ELEMENT h (#PCDATA)><!ELEMENT p (#PCDATA)><!ELEMENT b (#PCDATA)>
      """
    text = xml(
      "r",
      """

        <s k="&u;"><p>One</p></s>
        <s><p>Two&nbsp;<b>x</b></p></s>
        <s>&haed;<p>Three</p>
        <s><h>Four</h></s></s>

        """,
    )
    expect keeping(dtd, text) == repaired_as(
      text
        .replace("<p>One", "<h/><p>One")
        .replace("<p>Two&nbsp;<b>x</b>", "<h/><p>Two&nbsp;<!--<b>x</b>-->")
        .replace("Four</h>", "Four</h><p/>"),
      [
        "d.xml:3:12: insert <h> before child 1, <p>",
        "d.xml:4:4: insert <h> before child 1, <p>",
        "d.xml:4:16: remove child 1, <b> (kept as a comment)",
        "d.xml:5:1: <s> is left as it is: the entity &haed; isn't declared",
        "d.xml:6:15: insert <p> at the end",
        "d.xml: 4 edits made, 4 problems left",
      ],
      exit_code: 1,
    )
  })
}
