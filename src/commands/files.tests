// How a DTD and entities are found and read, and the limit on their expansion.
import server/scenarios { CommandResult, run_command, write_file }
import ./harness { refused, with_tool }

test "each file is found from the one that names it" with scenarios {
  with_tool(() => {
    write_file(
      "dtd/all.dtd",
      `<!ENTITY % list SYSTEM "../list.dtd">%list;<!ENTITY e SYSTEM "e.xml">`,
    )
    write_file("dtd/e.xml", "<?xml encoding='UTF-8'?><item/>\nstray")
    write_file("text/a.xml", `<!DOCTYPE list SYSTEM "../dtd/all.dtd"><list>&e;</list>`)
    expect run_command("check text/a.xml").stdout
      == "text/../dtd/e.xml:2:1: text isn't allowed directly in <list>\ntext/a.xml: 1 problem\n"
  })
}

test "a DTD isn't fetched, but a copy can be named" with scenarios {
  with_tool(() => {
    write_file("a.xml", `<!DOCTYPE list PUBLIC "L" "http://example.org/l"><list><item/></list>`)
    expect run_command("check a.xml") == refused(
      "a.xml:1:1: can't read the DTD: http://example.org/l isn't a local file, and nothing is fetched; name a copy with --dtd"
    )
    expect run_command("check --dtd list.dtd a.xml") == CommandResult { stdout: "a.xml: valid\n" }
  })
}

test "the limit on expansion can be chosen" with scenarios {
  with_tool(() => {
    write_file(
      "e.xml",
      `<!DOCTYPE a [<!ELEMENT a ANY><!ENTITY b "1234"><!ENTITY c "&b;&b;">]><a>&c;</a>`,
    )
    expect run_command("check --max-expansion 14 e.xml").exit_code == 0
    expect run_command("check --max-expansion 13 e.xml")
      == refused("e.xml:1:73: entities expand beyond the limit of 13 bytes: &c; -> &b;")
  })
}

test "each document has the whole limit to itself" with scenarios {
  with_tool(() => {
    for (file, text) in [("over.xml", "12345"), ("at.xml", "1234")] {
      entities = "<!ENTITY b \"{text}\"><!ENTITY c \"&b;&b;\">"
      write_file(file, "<!DOCTYPE r [<!ELEMENT r (#PCDATA)>{entities}]>\n<r>&c;</r>\n")
    }

    expect run_command("--max-expansion 14 check over.xml at.xml") == CommandResult {
      ..refused("over.xml:2:4: entities expand beyond the limit of 14 bytes: &c; -> &b;"),
      stdout: "at.xml: valid\n",
    }
  })
}

// The body is on line 2, and `&e;` stands for the file e.xml.
fn check_with_entity(body: Str) -> CommandResult {
  entities = `<!ENTITY e SYSTEM "e.xml"><!ENTITY via "&e;"><!ENTITY folder SYSTEM ".">`
  write_file("a.xml", "<!DOCTYPE a [<!ELEMENT a ANY>{entities}]>\n{body}")
  run_command("check --max-expansion 10 a.xml")
}

test "an entity's file has to be an ordinary one, and is only for content" with scenarios {
  with_tool(() => {
    expect check_with_entity("<a>&e;</a>")
      == refused("a.xml:2:4: can't read &e;: e.xml: no such file or folder")
    expect check_with_entity("<a>&folder;</a>")
      == refused("a.xml:2:4: can't read &folder;: .: not a regular file")
    expect check_with_entity("<a b='&e;'/>")
      == refused("a.xml:2:7: &e; is in a file, so an attribute's value can't use it")
  })
}

test "an entity's file can't be recursive or pass the limit" with scenarios {
  with_tool(() => {
    write_file("e.xml", "&via;")
    expect check_with_entity("<a>&e;</a>")
      == refused("e.xml:1:1: an entity refers to itself: &e; -> &via; -> &e;")
    write_file("e.xml", "x".repeat(7))
    expect check_with_entity("<a>&via;</a>").exit_code == 0
    for size in [8, 1000] {
      write_file("e.xml", "x".repeat(size))
      expect check_with_entity("<a>&via;</a>")
        == refused("a.xml:2:4: entities expand beyond the limit of 10 bytes: &via; -> &e;")
    }
  })
}

test "a file whose text just fits is let in, however many bytes its encoding takes" with scenarios {
  with_tool(() => {
    line_end: List<u8> = ['\r', 0, '\n', 0]
    write_file("e.xml", [0xFF, 0xFE] + List.filled(10, line_end).join([]))
    expect check_with_entity("<a>&e;</a>").exit_code == 0
    write_file("e.xml", [0xFF, 0xFE] + List.filled(11, line_end).join([]))
    expect check_with_entity("<a>&e;</a>")
      == refused("a.xml:2:4: entities expand beyond the limit of 10 bytes: &e;")

    // A file that was read before is counted again.
    write_file("e.xml", "é".repeat(2))
    expect check_with_entity("<a>&e;&e;</a>").exit_code == 0
    expect check_with_entity("<a>&e;&e;&e;</a>")
      == refused("a.xml:2:10: entities expand beyond the limit of 10 bytes: &e;")
  })
}

type Number = Int where 0 <= it < 3
type Links = List<(Number, Number)> where it.size <= 6
type SmallLimit = Int where 0 <= it <= 50

// Expands parameter entities that hold only references, by plain recursion. Returns the refusal.
fn model_refusal(links: Links, chain: [Number], limit: SmallLimit, edit used: Int) -> Text? {
  entity = chain[chain.size - 1]
  names = chain.map(number => "%e{number};").join(" -> ")
  if chain.count(each => each == entity) > 1 { return "an entity refers to itself: {names}" }
  inner = links.filter(link => link.0 == entity)
  used += "%e0;".size * inner.size
  if used > limit {
    return "entities expand beyond the limit of {limit.with_noun("byte", "bytes")}: {names}"
  }

  for (_, next) in inner {
    if model_refusal(links, chain + [next], limit, edit used) is some(message) { return message }
  }

  none
}

test "parameter entities are refused as the model says, whether or not they're in files" (
  links: Links,
  is_file: [Bool; 3],
  limit: SmallLimit,
) with scenarios {
  with_tool(() => {
    var declarations = ""
    for number in 0..3 {
      text = links.filter(link => link.0 == number).map(link => "%e{link.1};").join("")
      write_file("e{number}.ent", text)
      value = if is_file[number] {
        "SYSTEM 'e{number}.ent'"
      } else {
        "'{text.replace("%", "&#37;")}'"
      }

      declarations.add("<!ENTITY % e{number} {value}>")
    }

    write_file("a.xml", "<!DOCTYPE a [<!ELEMENT a ANY>{declarations}%e0;]><a/>")
    outcome = run_command("check --max-expansion {limit} a.xml")
    var used = 0
    if model_refusal(links, [0], limit, edit used) is some(message) {
      expect outcome.exit_code == 2 and outcome.stderr.ends_with(": {message}\n")
    } else {
      expect outcome == CommandResult { stdout: "a.xml: valid\n" }
    }
  })
}
