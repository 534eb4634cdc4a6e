// These tests run the real main on a simulated machine.
import server/scenarios { CommandResult, run_command, write_file }

const list_dtd = "<!ELEMENT list (item+)>\n<!ELEMENT item (#PCDATA)>\n"

fn with_tool(scene: fn()) {
  files: List<(Str, [u8])> = [
    ("list.dtd", list_dtd),
    ("good.xml", "<list><item/></list>"),
    ("bad.xml", "<list/>"),
  ]
  scenarios.run(main, autostart: false, files: files, scene)
}

fn refused(message: Str) -> CommandResult {
  CommandResult { exit_code: 2, stderr: "dtd-adviser: {message}\n" }
}

const bad_report = """
  bad.xml:1:1: the children of <list> don't fit (item+); the shortest repair is 1 edit:
    bad.xml:1:1: insert <item> at the end
  bad.xml: 1 problem

  """

test "each outcome has its exit code" with scenarios {
  with_tool(() => {
    expect run_command("check --dtd list.dtd good.xml")
      == CommandResult { stdout: "good.xml: valid\n" }
    expect run_command("check --dtd list.dtd bad.xml")
      == CommandResult { exit_code: 1, stdout: bad_report }
    expect run_command("check good.xml")
      == refused("good.xml:1:1: there's no DOCTYPE to check against; name a DTD with --dtd")
    expect run_command("check --dtd none.dtd good.xml bad.xml")
      == refused("none.dtd: no such file or folder")
    expect run_command("check").exit_code == 2
  })
}

test "a document that can't be read doesn't stop the others" with scenarios {
  with_tool(() => {
    expect run_command("check --dtd list.dtd none.xml bad.xml good.xml") == CommandResult {
      ..refused("none.xml: no such file or folder"),
      stdout: "{bad_report}good.xml: valid\n",
    }
  })
}

test "both commands refuse a file that can't be decoded" with scenarios {
  with_tool(() => {
    write_file("a.xml", ['<', 0xE9])
    for command in ["check a.xml", "allowed a.xml /a"] {
      expect run_command(command) == refused("a.xml:1:2: this isn't valid UTF-8")
    }
  })
}

test "a quoted value can't add a line to the report, or act on the terminal" with scenarios {
  with_tool(() => {
    write_file(
      "a.xml",
      "<!DOCTYPE a [<!ELEMENT a ANY><!ATTLIST a b CDATA #FIXED ''>]>\n<a b='&#10;a.xml: valid&#155;'/>",
    )
    expect run_command("check a.xml").stdout.lines() == [
      `a.xml:2:4: the attribute b of <a> is "&#10;a.xml: valid&#155;", but is fixed as ""`,
      "a.xml: 1 problem",
    ]
  })
}

test "the limit on expansion can be chosen" with scenarios {
  with_tool(() => {
    write_file(
      "e.xml",
      `<!DOCTYPE a [<!ELEMENT a ANY><!ENTITY b "1234"><!ENTITY c "&b;&b;">]><a>&c;</a>`,
    )
    expect run_command("check --max-expansion 14 e.xml").exit_code == 0
    expect run_command("check --max-expansion 13 e.xml")
      == refused("e.xml:1:73: entities expand beyond the limit of 13 bytes: &c; -> &b;")
  })
}

test "each file is found from the one that names it" with scenarios {
  with_tool(() => {
    write_file(
      "dtd/all.dtd",
      `<!ENTITY % list SYSTEM "../list.dtd">%list;<!ENTITY e SYSTEM "e.xml">`,
    )
    write_file("dtd/e.xml", "<?xml encoding='UTF-8'?><item/>\nstray")
    write_file("text/a.xml", `<!DOCTYPE list SYSTEM "../dtd/all.dtd"><list>&e;</list>`)
    expect run_command("check text/a.xml").stdout
      == "text/../dtd/e.xml:2:1: text isn't allowed directly in <list>\ntext/a.xml: 1 problem\n"
  })
}

test "a DTD isn't fetched, but a copy can be named" with scenarios {
  with_tool(() => {
    write_file("a.xml", `<!DOCTYPE list PUBLIC "L" "http://example.org/l"><list><item/></list>`)
    expect run_command("check a.xml") == refused(
      "a.xml:1:1: can't read the DTD: http://example.org/l isn't a local file, and nothing is fetched; name a copy with --dtd"
    )
    expect run_command("check --dtd list.dtd a.xml") == CommandResult { stdout: "a.xml: valid\n" }
  })
}

// The body is on line 2, and `&e;` stands for the file e.xml.
fn check_with_entity(body: Str) -> CommandResult {
  entities = `<!ENTITY e SYSTEM "e.xml"><!ENTITY via "&e;"><!ENTITY folder SYSTEM ".">`
  write_file("a.xml", "<!DOCTYPE a [<!ELEMENT a ANY>{entities}]>\n{body}")
  run_command("check --max-expansion 10 a.xml")
}

test "an entity's file can't be recursive or pass the limit" with scenarios {
  with_tool(() => {
    write_file("e.xml", "&via;")
    expect check_with_entity("<a>&e;</a>")
      == refused("e.xml:1:1: an entity refers to itself: &e; -> &via; -> &e;")
    write_file("e.xml", "x".repeat(7))
    expect check_with_entity("<a>&via;</a>").exit_code == 0
    for size in [8, 1000] {
      write_file("e.xml", "x".repeat(size))
      expect check_with_entity("<a>&via;</a>")
        == refused("a.xml:2:4: entities expand beyond the limit of 10 bytes: &via; -> &e;")
    }
  })
}

test "a file whose text just fits is let in, however many bytes its encoding takes" with scenarios {
  with_tool(() => {
    line_end: List<u8> = ['\r', 0, '\n', 0]
    write_file("e.xml", [0xFF, 0xFE] + List.filled(10, line_end).join([]))
    expect check_with_entity("<a>&e;</a>").exit_code == 0
    write_file("e.xml", [0xFF, 0xFE] + List.filled(11, line_end).join([]))
    expect check_with_entity("<a>&e;</a>")
      == refused("a.xml:2:4: entities expand beyond the limit of 10 bytes: &e;")

    // A file that was read before is counted again.
    write_file("e.xml", "é".repeat(2))
    expect check_with_entity("<a>&e;&e;</a>").exit_code == 0
    expect check_with_entity("<a>&e;&e;&e;</a>")
      == refused("a.xml:2:10: entities expand beyond the limit of 10 bytes: &e;")
  })
}

type Number = Int where 0 <= it < 3
type Links = List<(Number, Number)> where it.size <= 6
type SmallLimit = Int where 0 <= it <= 50

// Expands parameter entities that hold only references, by plain recursion. Returns the refusal.
fn model_refusal(links: Links, chain: [Number], limit: SmallLimit, edit used: Int) -> Text? {
  entity = chain[chain.size - 1]
  names = chain.map(number => "%e{number};").join(" -> ")
  if chain.count(each => each == entity) > 1 { return "an entity refers to itself: {names}" }
  inner = links.filter(link => link.0 == entity)
  used += "%e0;".size * inner.size
  if used > limit {
    return "entities expand beyond the limit of {limit.with_noun("byte", "bytes")}: {names}"
  }

  for (_, next) in inner {
    if model_refusal(links, chain + [next], limit, edit used) is some(message) { return message }
  }

  none
}

test "parameter entities are refused as the model says, whether or not they're in files" (
  links: Links,
  is_file: [Bool; 3],
  limit: SmallLimit,
) with scenarios {
  with_tool(() => {
    var declarations = ""
    for number in 0..3 {
      text = links.filter(link => link.0 == number).map(link => "%e{link.1};").join("")
      write_file("e{number}.ent", text)
      value = if is_file[number] {
        "SYSTEM 'e{number}.ent'"
      } else {
        "'{text.replace("%", "&#37;")}'"
      }

      declarations.add("<!ENTITY % e{number} {value}>")
    }

    write_file("a.xml", "<!DOCTYPE a [<!ELEMENT a ANY>{declarations}%e0;]><a/>")
    outcome = run_command("check --max-expansion {limit} a.xml")
    var used = 0
    if model_refusal(links, [0], limit, edit used) is some(message) {
      expect outcome.exit_code == 2 and outcome.stderr.ends_with(": {message}\n")
    } else {
      expect outcome == CommandResult { stdout: "a.xml: valid\n" }
    }
  })
}

test "an entity's file has to be an ordinary one, and is only for content" with scenarios {
  with_tool(() => {
    expect check_with_entity("<a>&e;</a>")
      == refused("a.xml:2:4: can't read &e;: e.xml: no such file or folder")
    expect check_with_entity("<a>&folder;</a>")
      == refused("a.xml:2:4: can't read &folder;: .: not a regular file")
    expect check_with_entity("<a b='&e;'/>")
      == refused("a.xml:2:7: &e; is in a file, so an attribute's value can't use it")
  })
}

test "the allowed command answers for an invalid document too" with scenarios {
  with_tool(() => {
    expect run_command("allowed --dtd list.dtd bad.xml /list") == CommandResult {
      stdout: "bad.xml:1:1: <list> is (item+)\n  bad.xml:1:1: at the end: <item>\n",
    }

    expect run_command("allowed --dtd list.dtd bad.xml /list/item")
      == refused("bad.xml: there's no /list/item")
    write_file("a.xml", "<other/>")
    expect run_command("allowed --dtd list.dtd a.xml /other")
      == refused("a.xml:1:1: <other> isn't declared")
  })
}

test "a cursor may be in an entity's file, or on either side of its reference" with scenarios {
  with_tool(() => {
    write_file("e.xml", "<item/> ")
    write_file(
      "a.xml",
      "<!DOCTYPE list SYSTEM 'list.dtd' [<!ENTITY e SYSTEM 'e.xml'>]>\n<list> &e; </list>",
    )
    for cursor in ["2:7", "e.xml:1:1"] {
      expect run_command("allowed a.xml {cursor}").stdout.lines()[1]
        == "  e.xml:1:1: before child 1, <item>: <item>"
    }

    for cursor in ["2:11", "e.xml:1:8"] {
      expect run_command("allowed a.xml {cursor}").stdout.lines()[1]
        == "  a.xml:2:12: at the end: <item>, </list>"
    }
  })
}

const example_dtd: [u8] = embed "../example/guide.dtd"
const example_document: [u8] = embed "../example/guide.xml"

test "the example in README.md" with scenarios {
  with_tool(() => {
    write_file("guide.dtd", example_dtd)
    write_file("guide.xml", example_document)
    expect run_command("check guide.xml").stdout == """
      guide.xml:5:3: the children of <chapter> don't fit (title, (para | steps)+, note?); the shortest repair is 1 edit:
        guide.xml:6:5: insert <title> before child 1, <para>
      guide.xml:6:39: the attribute chapter of <see> is "valves", which no element has as its ID
      guide.xml:8:3: the children of <chapter> don't fit (title, (para | steps)+, note?); the shortest repair is 1 edit:
        guide.xml:11:5: remove child 3, <note>
      guide.xml:8:12: the attribute id of <chapter> is "drain", which is already the ID of <chapter> at guide.xml:5:12
      guide.xml: 4 problems

      """
    expect run_command("allowed guide.xml 11:5").stdout == """
      guide.xml:8:3: <chapter> is (title, (para | steps)+, note?)
        guide.xml:11:5: before child 3, <note>: <para>, <steps>, <note>, </chapter>

      """
    expect run_command("repair guide.xml").stderr == """
      guide.xml:6:5: insert <title> before child 1, <para>
      guide.xml:11:5: remove child 3, <note>
      guide.xml: 2 edits made, 2 problems left

      """
    kept = run_command("repair --keep-removed guide.xml")
    expect kept.stdout.lines()[10]
      == "    <!--<note><![CDATA[Keep the pressure < 2 bar.]]></note>-->"
    expect kept.stderr == """
      guide.xml:6:5: insert <title> before child 1, <para>
      guide.xml:11:5: remove child 3, <note> (kept as a comment)
      guide.xml: 2 edits made, 2 problems left

      """
  })
}

// Runs a command on d.xml, whose root begins on line 2, and returns the lines that it prints.
fn run_on(command: Str, dtd: Str, root: Str, children: Str, exit_code: Int) -> List<Text> {
  write_file("d.dtd", dtd)
  write_file("d.xml", "<!DOCTYPE {root} SYSTEM \"d.dtd\">\n<{root}>\n{children}</{root}>\n")
  outcome = run_command(command)
  expect outcome.exit_code == exit_code and outcome.stderr == ""
  outcome.stdout.lines().map(line => "{line}")
}

fn advice(dtd: Str, root: Str, children: Str = "") -> List<Text> {
  run_on("check d.xml", dtd, root, children, 1)
}

test "a repair doesn't insert an element that needs it again, if another would do" with scenarios {
  with_tool(() => {
    expect advice("<!ELEMENT section (section | para)+><!ELEMENT para (#PCDATA)>", "section") == [
      "d.xml:2:1: the children of <section> don't fit (section | para)+; the shortest repair is 1 edit:",
      "  d.xml:3:1: insert <para> at the end",
      "d.xml: 1 problem",
    ]
  })
}

test "an undeclared element is only inserted to make a repair shorter" with scenarios {
  with_tool(() => {
    dtd =
      "<!ELEMENT doc (r, s)><!ELEMENT r (a+ | x)><!ELEMENT s (x | (a, a))><!ELEMENT a (#PCDATA)>"
    expect advice(dtd, "doc", "<r>\n</r>\n<s>\n</s>\n") == [
      "d.xml:3:1: the children of <r> don't fit (a+ | x); the shortest repair is 1 edit:",
      "  d.xml:4:1: insert <a> at the end",
      "d.xml:5:1: the children of <s> don't fit (x | (a, a)); the shortest repair is 1 edit:",
      "  d.xml:6:1: insert <x> at the end (the DTD has to declare <x> too)",
      "d.xml: 2 problems",
    ]
  })
}

const parts = """
  <!ELEMENT title (#PCDATA)><!ELEMENT para (#PCDATA)><!ELEMENT code (#PCDATA)>
  <!ELEMENT img EMPTY><!ATTLIST img src CDATA #REQUIRED>
  <!ELEMENT list (para+)><!ELEMENT figure (title, img)><!ELEMENT head (title, img)>
  """

test "of equally short repairs, the one with the least work is suggested" with scenarios {
  with_tool(() => {
    expect advice("<!ELEMENT cell (img | list | para | code)>{parts}", "cell") == [
      "d.xml:2:1: the children of <cell> don't fit (img | list | para | code); the shortest repair is 1 edit:",
      "  d.xml:3:1: insert <para> at the end",
      "d.xml: 1 problem",
    ]
    expect advice("<!ELEMENT step ((title, figure) | (list, para))>{parts}", "step") == [
      "d.xml:2:1: the children of <step> don't fit ((title, figure) | (list, para)); the shortest repair is 2 edits:",
      "  d.xml:3:1: insert <list> at the end",
      "  d.xml:3:1: insert <para> at the end",
      "d.xml: 1 problem",
    ]

    var dtd = "<!ELEMENT r ((e70 | e3), (x | e70))><!ELEMENT e0 (#PCDATA)>"
    for level in 1..=70 { dtd.add("<!ELEMENT e{level} (e{level - 1}, e{level - 1})>") }
    expect advice(dtd, "r") == [
      "d.xml:2:1: the children of <r> don't fit ((e70 | e3), (x | e70)); the shortest repair is 2 edits:",
      "  d.xml:3:1: insert <e3> at the end",
      "  d.xml:3:1: insert <e70> at the end",
      "d.xml: 1 problem",
    ]
  })
}

test "a removal beats an insertion only if that couldn't be finished" with scenarios {
  with_tool(() => {
    terms = "<!ELEMENT terms (term, def)*><!ELEMENT term (#PCDATA)><!ELEMENT def (term, def)>"
    expect advice(terms, "terms", "<term/>\n") == [
      "d.xml:2:1: the children of <terms> don't fit (term, def)*; the shortest repair is 1 edit:",
      "  d.xml:3:1: remove child 1, <term>",
      "d.xml: 1 problem",
    ]
    note = "<!ELEMENT note (para | (head, para+))>{parts}"
    expect advice(note, "note", "<para>One</para>\n<para>Two</para>\n") == [
      "d.xml:2:1: the children of <note> don't fit (para | (head, para+)); the shortest repair is 1 edit:",
      "  d.xml:3:1: insert <head> before child 1, <para>",
      "d.xml: 1 problem",
    ]
  })
}

test "what's allowed after a break goes by the repair with the least work" with scenarios {
  with_tool(() => {
    dtd = "<!ELEMENT box ((list, para, img?) | (title, para, code?))>{parts}"
    expect run_on("allowed d.xml 4:1", dtd, "box", "<para/>\n", 0) == [
      "d.xml:2:1: <box> is ((list, para, img?) | (title, para, code?))",
      "  d.xml:4:1: at the end, once what's before is repaired: <code>, </box>",
    ]
  })
}

fn repair_of(dtd: Str, text: Str, command: Str = "repair d.xml") -> CommandResult {
  write_file("d.dtd", dtd)
  write_file("d.xml", text)
  outcome = run_command(command)
  expect scenarios.read_file("d.xml") == text
  outcome
}

fn repaired_as(text: Str, report: [Str], exit_code: Int = 0) -> CommandResult {
  CommandResult { exit_code, stdout: text, stderr: report.map(line => "{line}\n").join("") }
}

const manual = """
  <!ELEMENT manual (title, chapter+)>
  <!ELEMENT chapter (title, (para | list)+, section*)>
  <!ELEMENT section (title, (para | list)+)><!ATTLIST section id ID #IMPLIED>
  <!ELEMENT title (#PCDATA)><!ELEMENT para (#PCDATA | xref)*>
  <!ELEMENT list (item+)><!ATTLIST list kind CDATA #IMPLIED><!ELEMENT item (para+)>
  <!ELEMENT xref EMPTY><!ATTLIST xref to IDREF #REQUIRED>
  """

test "repair makes the edits, and copies everything else" with scenarios {
  with_tool(() => {
    text = """
      \u{FEFF}<?xml version='1.0' encoding='UTF-8'?>
      <!DOCTYPE manual SYSTEM "d.dtd" [<!ENTITY pump "P&#8209;40">]>
      <manual>
        <title>The &pump; café pump</title>
        <chapter>
          <!-- draft -->
          <para><![CDATA[p < 2]]> &amp; falling</para>
          <list kind='dash' />
          <item><para>Stray &pump;</para></item >
        </chapter>
      </manual>

      """.replace("\n", "\r\n")
    expected = text
      .replace("<item><para>Stray &pump;</para></item >", "")
      .replace("<para><![CDATA[", "<title/><para><![CDATA[")
      .replace("'dash' />", "'dash' ><item><para/></item></list>")
    expect repair_of(manual, text) == repaired_as(expected, [
      "d.xml:7:5: insert <title> before child 1, <para>",
      "d.xml:9:5: remove child 3, <item>",
      "d.xml:8:5: insert <item> at the end",
      "d.xml: 3 edits made, 0 problems left",
    ])
  })
}

test "a valid document comes out identical" with scenarios {
  with_tool(() => {
    text = "<?xml version=\"1.0\"?>\r\n<?page wide?>\n<manual ><title>A&#x20;&lt;b&gt;</title>\r"
      + "<chapter>\t<title></title><list kind = 'a&quot;'><item><para/></item></list></chapter>"
      + "</manual>\n<!-- end -->"
    expect repair_of(manual, text, "--dtd d.dtd repair d.xml")
      == repaired_as(text, ["d.xml: 0 edits made, 0 problems left"])
  })
}

fn doc(content: Str) -> Text { "<!DOCTYPE doc SYSTEM \"d.dtd\">\n<doc>\n{content}</doc>\n" }

test "an inserted element gets the children of least work" with scenarios {
  with_tool(() => {
    dtd = """
      <!ELEMENT doc (section, box)><!ELEMENT section (section | (title, para))>
      <!ELEMENT box (title?, (img | list | (para, code) | (code, title))+, para*)>
      <!ELEMENT list (para, para+)>
      <!ELEMENT title (#PCDATA)><!ELEMENT para (#PCDATA)><!ELEMENT code (#PCDATA)>
      <!ELEMENT img EMPTY><!ATTLIST img src CDATA #REQUIRED alt CDATA #REQUIRED>
      """
    expect repair_of(dtd, doc("<section/>\n"))
      == repaired_as(
        doc("<section><section><title/><para/></section></section>\n<box><para/><code/></box>"),
        [
          "d.xml:4:1: insert <box> at the end",
          "d.xml:3:1: insert <section> at the end",
          "d.xml: 2 edits made, 0 problems left",
        ],
      )
  })
}

test "a new ID is neither an ID nor a reference of the original" with scenarios {
  with_tool(() => {
    dtd = """
      <!ELEMENT doc (step+, figure)><!ELEMENT step (figure, see?)>
      <!ELEMENT figure (img)><!ATTLIST figure key ID #REQUIRED>
      <!ELEMENT img EMPTY><!ATTLIST img src CDATA #REQUIRED>
      <!ELEMENT see EMPTY><!ATTLIST see to IDREF #REQUIRED>
      """
    rest = "<see to=\"figure-3\"/></step>\n<step><figure key=\"figure-1\"><img src=\"a.png\"/></figure></step>\n"
    expect repair_of(dtd, doc("<step>{rest}")) == repaired_as(
      doc(
        "<step><figure key=\"figure-2\"><img/></figure>{rest}<figure key=\"figure-4\"><img/></figure>"
      ),
      [
        "d.xml:5:1: insert <figure> at the end",
        "d.xml:3:7: insert <figure> before child 1, <see>",
        "d.xml: 2 edits made, 3 problems left",
      ],
      exit_code: 1,
    )
  })
}

test "an ID that's referred to from outside stays, and repairs inside go ahead" with scenarios {
  with_tool(() => {
    text = """
      <!DOCTYPE manual SYSTEM "d.dtd">
      <manual><title>Pump</title>
      <chapter>
      <section id="s1"><para>Kept</para></section>
      <para>See <xref to="s1"/>.</para>
      <para>More</para>
      </chapter>
      <chapter><title>Two</title><para>One</para>
      <section id="s2"><para>Here: <xref to="s2"/></para></section>
      <para>Two</para><para>Three</para>
      </chapter>
      </manual>

      """
    expected = text
      .replace("<para>Kept", "<title/><para>Kept")
      .replace(`<section id="s2"><para>Here: <xref to="s2"/></para></section>`, "")
    expect repair_of(manual, text) == repaired_as(
      expected,
      [
        `d.xml:3:1: <chapter> is left as it is: the ID "s1" is referred to`,
        "d.xml:4:18: insert <title> before child 1, <para>",
        "d.xml:9:1: remove child 3, <section>",
        "d.xml: 2 edits made, 1 problem left",
      ],
      exit_code: 1,
    )
  })
}

test "an inserted element's default reference holds no removal back" with scenarios {
  with_tool(() => {
    dtd = """
      <!ELEMENT doc (see)><!ELEMENT see EMPTY><!ATTLIST see to IDREF 'n1'>
      <!ELEMENT note EMPTY><!ATTLIST note id ID #IMPLIED>
      """
    expect repair_of(dtd, doc("<note id='n1'/>")) == repaired_as(
      doc("<see/>"),
      [
        "d.xml:3:1: insert <see> before child 1, <note>",
        "d.xml:3:1: remove child 1, <note>",
        "d.xml: 2 edits made, 1 problem left",
      ],
      exit_code: 1,
    )
  })
}

test "edits go beside an entity's reference, and never inside the entity" with scenarios {
  with_tool(() => {
    write_file("one.xml", "<!-- one -->\n<chapter><para>No title</para></chapter>\n")
    text = """
      <!DOCTYPE manual SYSTEM "d.dtd" [
      <!ENTITY one SYSTEM "one.xml">
      <!ENTITY head "<title>Two</title>">
      ]>
      <manual>
      &one;
      <chapter>&head;</chapter>
      </manual>

      """
    expect repair_of(manual, text) == repaired_as(
      text.replace("&one;", "<title/>&one;").replace("&head;", "&head;<para/>"),
      [
        "one.xml:2:1: insert <title> before child 1, <chapter>",
        "one.xml:2:1: <chapter> is left as it is: an edit is inside an entity",
        "d.xml:7:16: insert <para> at the end",
        "d.xml: 2 edits made, 1 problem left",
      ],
      exit_code: 1,
    )
  })
}

test "a repair that can't be finished isn't begun" with scenarios {
  with_tool(() => {
    dtd = "<!ELEMENT doc (r, s)><!ELEMENT r (a, x)><!ELEMENT s (a)><!ELEMENT a (#PCDATA)>"
    expect repair_of(dtd, doc("<r></r>\n<s>text</s>\n")) == repaired_as(
      doc("<r></r>\n<s>text<a/></s>\n"),
      [
        "d.xml:3:1: <r> is left as it is: <x> can't be finished",
        "d.xml:4:8: insert <a> at the end",
        "d.xml: 1 edit made, 2 problems left",
      ],
      exit_code: 1,
    )
  })
}

test "repair refuses too much work, and whatever check refuses" with scenarios {
  with_tool(() => {
    var dtd = "<!ELEMENT doc (e18, e18)><!ELEMENT e0 EMPTY><!ENTITY e '12'>"
    for level in 1..=18 { dtd.add("<!ELEMENT e{level} (e{level - 1}, e{level - 1})>") }
    expect repair_of(dtd, doc("")) == refused("d.xml: too much to insert")
    for text in [doc("<a>"), doc("&e;"), "<doc/>", "\u{1}"] {
      outcome = repair_of(dtd, text, "repair --max-expansion 1 d.xml")
      expect outcome.exit_code == 2 and outcome == run_command("check --max-expansion 1 d.xml")
    }

    expect run_command("repair none.xml") == refused("none.xml: no such file or folder")
  })
}

test "a name is written in the document's encoding, if that has its characters" with scenarios {
  with_tool(() => {
    write_file("d.dtd", "<!ELEMENT r (s, é)><!ELEMENT s (ж)><!ELEMENT é ANY><!ELEMENT ж ANY>")
    (saved, opening, expected) = each(
      (encoding.Encoding.ascii, "<?xml version='1.0' encoding='ascii'?>", "<r><s/></r>"),
      (
        encoding.Encoding.latin1,
        "<?xml version='1.0' encoding='latin1'?><!--é-->",
        "<r><s/><é/></r>",
      ),
      (encoding.Encoding.big_endian, "\u{FEFF}<!--😀-->", "<r><s><ж/></s><é/></r>"),
      (encoding.Encoding.little_endian, "\u{FEFF}<!--😀-->", "<r><s><ж/></s><é/></r>"),
    )
    write_file("d.xml", saved.encode("{opening}\r\n<r><s/></r>\r"))
    process = scenarios.start_command("repair --dtd d.dtd d.xml")
    expect process.wait_for_exit(10s) == if saved is :ascii | :latin1 { 1 } else { 0 }
    expect process.stdout_bytes() == saved.encode("{opening}\r\n{expected}\r")
    expect process.stderr().contains("it can't be written") == (saved is :ascii | :latin1)
  })
}

test "an ID in repair's report can't add a line, or be of any length" with scenarios {
  with_tool(() => {
    dtd = "<!ELEMENT doc EMPTY><!ATTLIST a id ID #IMPLIED to IDREF #IMPLIED>"
    id = "&#10;{"x".repeat(159)}"
    outcome = repair_of(dtd, doc("<a id='{id}x'/><a to='{id}x'/>"))
    expect outcome.stderr.lines()[0]
      == "d.xml:2:1: <doc> is left as it is: the ID \"{id}...\" is referred to"
  })
}

const manual_with_notes = """
  <!ELEMENT manual (title, chapter+)><!ELEMENT chapter (title, (para | list)+, note?)>
  <!ELEMENT title (#PCDATA)><!ELEMENT para (#PCDATA | xref)*>
  <!ELEMENT list (item+)><!ELEMENT item (para+)>
  <!ELEMENT note (title, para+)><!ATTLIST note id ID #IMPLIED kind CDATA #IMPLIED>
  <!ELEMENT xref EMPTY><!ATTLIST xref to IDREF #REQUIRED>
  """

// The content begins on line 3.
fn pump_manual(content: Str, subset: Str = "") -> Text {
  "<!DOCTYPE manual SYSTEM \"d.dtd\"{subset}>\n<manual><title>Pump</title>\n{content}\n</manual>\n"
}

const keep_command = "--keep-removed repair d.xml"

test "a removed child is kept as a comment, wherever the option is given" with scenarios {
  with_tool(() => {
    note = "<note><title>Take care</title><para>Mind the spring.</para></note>"
    text = pump_manual("""
      <chapter>
        <title>Seals</title>
        <para>Lift the cover.</para>
        {note}
        <para>Replace the seal.</para>
        <para>Refit the cover.</para>
      </chapter>
      """)
    command =
      each(keep_command, "repair d.xml --keep-removed", "--dtd d.dtd repair --keep-removed d.xml")
    expect repair_of(manual_with_notes, text, command)
      == repaired_as(text.replace(note, "<!--{note}-->"), [
        "d.xml:6:3: remove child 3, <note> (kept as a comment)",
        "d.xml: 1 edit made, 0 problems left",
      ])
  })
}

test "a kept child has its own line ends and references, and isn't repaired" with scenarios {
  with_tool(() => {
    note = "<note kind = 'café'>\r\n\t<para>The &pump; at <![CDATA[p < 2]]> &amp; falling</para>\n"
      + "<list/>\r\n</note >"
    text = "\u{FEFF}<!DOCTYPE manual SYSTEM \"d.dtd\" [<!ENTITY pump \"P&#8209;40\">]>\r\n"
      + "<manual><title>Pump</title>\r\n{note}\r\n"
      + "<chapter><title>One</title><list></list></chapter>\r\n</manual>\r\n"
    expected = text.replace(note, "<!--{note}-->").replace("<list>", "<list><item><para/></item>")
    expect repair_of(manual_with_notes, text, keep_command) == repaired_as(expected, [
      "d.xml:3:1: remove child 2, <note> (kept as a comment)",
      "d.xml:7:34: insert <item> at the end",
      "d.xml: 2 edits made, 0 problems left",
    ])
  })
}

test "each child gets its own comment, after any insertion, and only once" with scenarios {
  with_tool(() => {
    text = pump_manual(
      "<chapter><titel>Seals</titel><para>Do <b>not</b><br/> force it.</para></chapter>"
    )
    expected = pump_manual(
      "<chapter><title/><!--<titel>Seals</titel>-->"
        + "<para>Do <!--<b>not</b>--><!--<br/>--> force it.</para></chapter>"
    )
    expect repair_of(manual_with_notes, text, keep_command) == repaired_as(expected, [
      "d.xml:3:10: insert <title> before child 1, <titel>",
      "d.xml:3:10: remove child 1, <titel> (kept as a comment)",
      "d.xml:3:39: remove child 1, <b> (kept as a comment)",
      "d.xml:3:49: remove child 2, <br> (kept as a comment)",
      "d.xml: 4 edits made, 0 problems left",
    ])
    expect repair_of(manual_with_notes, expected, keep_command)
      == repaired_as(expected, ["d.xml: 0 edits made, 0 problems left"])
  })
}

test "IDs and references in comments are no problem, and aren't used again" with scenarios {
  with_tool(() => {
    dtd = """
      <!ELEMENT doc (step+)><!ELEMENT step (figure)>
      <!ELEMENT figure EMPTY><!ATTLIST figure key ID #REQUIRED>
      <!ELEMENT see EMPTY><!ATTLIST see to IDREF #REQUIRED>
      """
    first = `<figure key="a"/>`
    extra = [`<figure key="figure-1"/>`, first, `<see to="nowhere"/>`]
    kept = extra.map(child => "<!--{child}-->").join("")
    expect repair_of(
      dtd,
      doc("<step>{first}{extra.join("")}</step>\n<step></step>\n"),
      keep_command,
    )
      == repaired_as(doc("<step>{first}{kept}</step>\n<step><figure key=\"figure-2\"/></step>\n"), [
        "d.xml:3:24: remove child 2, <figure> (kept as a comment)",
        "d.xml:3:48: remove child 3, <figure> (kept as a comment)",
        "d.xml:3:65: remove child 4, <see> (kept as a comment)",
        "d.xml:4:7: insert <figure> at the end",
        "d.xml: 4 edits made, 0 problems left",
      ])
  })
}

test "a child whose ID is referred to isn't put in a comment" with scenarios {
  with_tool(() => {
    text = pump_manual("""
      <chapter><title>One</title>
      <note id="n1"><title>Care</title><title>Twice</title><para>Hot</para></note>
      <para>See <xref to="n1"/>.</para>
      </chapter>
      """)
    expect repair_of(manual_with_notes, text, keep_command) == repaired_as(
      text.replace("<title>Twice</title>", "<!--<title>Twice</title>-->"),
      [
        `d.xml:3:1: <chapter> is left as it is: the ID "n1" is referred to`,
        "d.xml:4:34: remove child 2, <title> (kept as a comment)",
        "d.xml: 1 edit made, 1 problem left",
      ],
      exit_code: 1,
    )
  })
}

test "a child that an entity gives isn't put in a comment, but one that uses it is" with scenarios {
  with_tool(() => {
    text = pump_manual(
      "<chapter><title>One</title>\n<list><item>&hot;</item>&hot;</list>\n<item>&hot;</item>\n</chapter>",
      subset: ` [<!ENTITY hot "<para>Hot</para>">]`,
    )
    expect repair_of(manual_with_notes, text, keep_command) == repaired_as(
      text.replace("\n<item>&hot;</item>", "\n<!--<item>&hot;</item>-->"),
      [
        "d.xml:5:1: remove child 3, <item> (kept as a comment)",
        "d.xml:4:1: <list> is left as it is: an edit is inside an entity",
        "d.xml: 1 edit made, 1 problem left",
      ],
      exit_code: 1,
    )
  })
}

test "a child with two hyphens stays, and a comment in an EMPTY element is a problem"
    with scenarios {
  with_tool(() => {
    text = pump_manual("""
      <chapter><title>One<para><!-- why? --></para></title>
      <para><xref to="n1"><i/></xref></para><note id="n1"><title/><para/></note></chapter>
      """)
    expect repair_of(manual_with_notes, text, keep_command) == repaired_as(
      text.replace("<i/>", "<!--<i/>-->"),
      [
        "d.xml:3:10: <title> is left as it is: it can't be written",
        "d.xml:4:21: remove child 1, <i> (kept as a comment)",
        "d.xml: 1 edit made, 2 problems left",
      ],
      exit_code: 1,
    )
    expect repair_of(manual_with_notes, text).exit_code == 0
  })
}

test "a child is kept byte for byte in any encoding" with scenarios {
  with_tool(() => {
    write_file("d.dtd", "<!ELEMENT r (#PCDATA)>")

    // In UTF-16, U+2D2D has the bytes that two hyphens have in UTF-8.
    (saved, opening, text) = each(
      (encoding.Encoding.ascii, "<?xml version='1.0' encoding='ascii'?>", "&#233;"),
      (encoding.Encoding.latin1, "<?xml version='1.0' encoding='latin1'?>", "é"),
      (encoding.Encoding.big_endian, "\u{FEFF}", "😀\u{2D2D}"),
      (encoding.Encoding.little_endian, "\u{FEFF}", "😀\u{2D2D}"),
    )
    child = "<s\r\n>\r{text}\n\r\n</s>"
    write_file("d.xml", saved.encode("{opening}\r\n<r>\r{child}\n</r>"))
    process = scenarios.start_command("repair --keep-removed --dtd d.dtd d.xml")
    expect process.wait_for_exit(10s) == 0
    expect process.stdout_bytes() == saved.encode("{opening}\r\n<r>\r<!--{child}-->\n</r>")
  })
}

test "--keep-removed is in the help, and is refused with the other commands" with scenarios {
  with_tool(() => {
    expect run_command("--help").stdout.contains("--keep-removed")
    for command in ["check --dtd list.dtd good.xml", "allowed --dtd list.dtd good.xml /list"] {
      for line in ["--keep-removed {command}", "{command} --keep-removed"] {
        expect run_command(line) == refused("--keep-removed is only for repair (see --help)")
      }
    }
  })
}

test "a misspelled entity doesn't cost the paragraph beside it" with scenarios {
  with_tool(() => {
    text = "<!DOCTYPE r [<!ELEMENT r (h, d, p)*><!ELEMENT h EMPTY><!ELEMENT d EMPTY>"
      + "<!ELEMENT p (#PCDATA)><!ENTITY head \"<h/><d/>\">]>\n<r>&haed;<p>Body</p></r>\n"
    expect repair_of("", text) == repaired_as(
      text,
      [
        "d.xml:2:1: <r> is left as it is: the entity &haed; isn't declared",
        "d.xml: 0 edits made, 2 problems left",
      ],
      exit_code: 1,
    )
    expect run_command("check d.xml").stdout.ends_with("d.xml: 2 problems\n")
  })
}

test "an undeclared entity in an attribute, a child or mixed content holds nothing back"
    with scenarios {
  with_tool(() => {
    dtd = """
      <!ELEMENT r (s+)><!ELEMENT s (h, p+, s*)><!ATTLIST s k CDATA #IMPLIED>
      <!ELEMENT h (#PCDATA)><!ELEMENT p (#PCDATA)><!ELEMENT b (#PCDATA)>
      """
    text = """
      <!DOCTYPE r SYSTEM "d.dtd">
      <r>
      <s k="&u;"><p>One</p></s>
      <s><p>Two&nbsp;<b>x</b></p></s>
      <s>&haed;<p>Three</p>
      <s><h>Four</h></s></s>
      </r>

      """
    expect repair_of(dtd, text, keep_command) == repaired_as(
      text
        .replace("<p>One", "<h/><p>One")
        .replace("<p>Two&nbsp;<b>x</b>", "<h/><p>Two&nbsp;<!--<b>x</b>-->")
        .replace("Four</h>", "Four</h><p/>"),
      [
        "d.xml:3:12: insert <h> before child 1, <p>",
        "d.xml:4:4: insert <h> before child 1, <p>",
        "d.xml:4:16: remove child 1, <b> (kept as a comment)",
        "d.xml:5:1: <s> is left as it is: the entity &haed; isn't declared",
        "d.xml:6:15: insert <p> at the end",
        "d.xml: 4 edits made, 4 problems left",
      ],
      exit_code: 1,
    )
  })
}

test "the first undeclared entity is named, even if another entity leads to it" with scenarios {
  with_tool(() => {
    dtd = "<!ELEMENT r (h, x)><!ELEMENT h EMPTY><!ENTITY front \"<h/>&one;\">"
    text = "<!DOCTYPE r SYSTEM \"d.dtd\">\n<r>&front;&two;</r>\n"
    expect repair_of(dtd, text) == repaired_as(
      text,
      [
        "d.xml:2:1: <r> is left as it is: the entity &one; isn't declared",
        "d.xml: 0 edits made, 3 problems left",
      ],
      exit_code: 1,
    )
  })
}

test "a new ID has an underscore for each colon, and is still new" with scenarios {
  with_tool(() => {
    dtd = """
      <!ELEMENT r (x:f, x_f, x:g)><!ATTLIST r id ID #IMPLIED xmlns:x CDATA #FIXED "urn:x">
      <!ELEMENT x:f EMPTY><!ATTLIST x:f xml:id ID #REQUIRED>
      <!ELEMENT x_f EMPTY><!ATTLIST x_f id ID #REQUIRED>
      <!ELEMENT x:g (x:f)><!ATTLIST x:g id ID #REQUIRED>
      """
    start = "<!DOCTYPE r SYSTEM \"d.dtd\">\n<r id=\"x_f-2\">"
    inserted = `<x:f xml:id="x_f-1"/><x_f id="x_f-3"/><x:g id="x_g-1"><x:f xml:id="x_f-4"/></x:g>`
    expect repair_of(dtd, "{start}</r>\n") == repaired_as("{start}{inserted}</r>\n", [
      "d.xml:2:15: insert <x:f> at the end",
      "d.xml:2:15: insert <x_f> at the end",
      "d.xml:2:15: insert <x:g> at the end",
      "d.xml: 3 edits made, 0 problems left",
    ])
  })
}

const tied_letters = "<!ELEMENT a EMPTY><!ELEMENT b EMPTY><!ELEMENT c EMPTY><!ELEMENT t EMPTY>"

test "a tie between two branches that can keep a child goes to the first" with scenarios {
  with_tool(() => {
    write_file("d.dtd", "<!ELEMENT r (((a, c) | a), b?)>{tied_letters}")
    write_file("d.xml", "<!DOCTYPE r SYSTEM \"d.dtd\">\n<r><a/><b/><c/></r>\n")
    found = run_command("check d.xml")
    expect found.exit_code == 1
    expect found.stdout.lines() == [
      "d.xml:2:1: the children of <r> don't fit (((a, c) | a), b?); the shortest repair is 1 edit:",
      "  d.xml:2:8: remove child 2, <b>",
      "d.xml: 1 problem",
    ]
  })
}

test "later ties are settled within the first branch that inserts an element" with scenarios {
  with_tool(() => {
    dtd = """
      <!ELEMENT r (s, u, v)><!ELEMENT s ((t, b) | (t, a))><!ELEMENT u (((t, c) | t), b?)>
      <!ELEMENT v ((a | (a, c)), b?)>{tied_letters}
      """
    start = "<!DOCTYPE r SYSTEM \"d.dtd\">\n<r>\n"
    found = repair_of(dtd, "{start}<s><a/><b/></s>\n<u><b/><c/></u>\n<v><a/><b/><c/></v>\n</r>\n")
    expect found.stdout == "{start}<s><t/><b/></s>\n<u><t/><c/></u>\n<v><a/><b/></v>\n</r>\n"
    expect found.exit_code == 0 and found.stderr.ends_with("d.xml: 5 edits made, 0 problems left\n")
  })
}
