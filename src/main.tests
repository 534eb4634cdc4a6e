// What the commands have in common. Each one's own tests are in commands/.
import server/scenarios { CommandResult, run_command, write_file }
import ./commands/harness { refused, with_tool }

const bad_report = """
  bad.xml:1:1: the children of <list> don't fit (item+); the shortest repair is 1 edit:
    bad.xml:1:1: insert <item> at the end
  bad.xml: 1 problem

  """

test "each outcome has its exit code" with scenarios {
  with_tool(() => {
    expect run_command("check --dtd list.dtd good.xml")
      == CommandResult { stdout: "good.xml: valid\n" }
    expect run_command("check --dtd list.dtd bad.xml")
      == CommandResult { exit_code: 1, stdout: bad_report }
    expect run_command("check good.xml")
      == refused("good.xml:1:1: there's no DOCTYPE to check against; name a DTD with --dtd")
    expect run_command("check --dtd none.dtd good.xml bad.xml")
      == refused("none.dtd: no such file or folder")
    expect run_command("check").exit_code == 2
  })
}

test "a document that can't be read doesn't stop the others" with scenarios {
  with_tool(() => {
    expect run_command("check --dtd list.dtd none.xml bad.xml good.xml") == CommandResult {
      ..refused("none.xml: no such file or folder"),
      stdout: "{bad_report}good.xml: valid\n",
    }
  })
}

test "every command refuses a file that can't be decoded" with scenarios {
  with_tool(() => {
    write_file("a.xml", ['<', 0xE9])
    for command in ["check a.xml", "allowed a.xml /a", "repair a.xml"] {
      expect run_command(command) == refused("a.xml:1:2: this isn't valid UTF-8")
    }
  })
}

test "--keep-removed is in the help, and is refused with the other commands" with scenarios {
  with_tool(() => {
    expect run_command("--help").stdout.contains("--keep-removed")
    for command in ["check --dtd list.dtd good.xml", "allowed --dtd list.dtd good.xml /list"] {
      for line in ["--keep-removed {command}", "{command} --keep-removed"] {
        expect run_command(line) == refused("--keep-removed is only for repair (see --help)")
      }
    }
  })
}

const example_dtd: [u8] = embed "../example/guide.dtd"
const example_document: [u8] = embed "../example/guide.xml"

test "the example in README.md" with scenarios {
  with_tool(() => {
    write_file("guide.dtd", example_dtd)
    write_file("guide.xml", example_document)
    expect run_command("check guide.xml").stdout == """
      guide.xml:5:3: the children of <chapter> don't fit (title, (para | steps)+, note?); the shortest repair is 1 edit:
        guide.xml:6:5: insert <title> before child 1, <para>
      guide.xml:6:39: the attribute chapter of <see> is "valves", which no element has as its ID
      guide.xml:8:3: the children of <chapter> don't fit (title, (para | steps)+, note?); the shortest repair is 1 edit:
        guide.xml:11:5: remove child 3, <note>
      guide.xml:8:12: the attribute id of <chapter> is "drain", which is already the ID of <chapter> at guide.xml:5:12
      guide.xml: 4 problems

      """
    expect run_command("allowed guide.xml 11:5").stdout == """
      guide.xml:8:3: <chapter> is (title, (para | steps)+, note?)
        guide.xml:11:5: before child 3, <note>: <para>, <steps>, <note>, </chapter>

      """
    repaired = run_command("repair guide.xml")
    expect repaired.stdout.contains("<title/><para>") and not repaired.stdout.contains("<note>")
    expect repaired.stderr == """
      guide.xml:6:5: insert <title> before child 1, <para>
      guide.xml:11:5: remove child 3, <note>
      guide.xml: 2 edits made, 2 problems left

      """
    kept = run_command("repair --keep-removed guide.xml")
    expect kept.stdout.lines()[10]
      == "    <!--<note><![CDATA[Keep the pressure < 2 bar.]]></note>-->"
    expect kept.stderr == """
      guide.xml:6:5: insert <title> before child 1, <para>
      guide.xml:11:5: remove child 3, <note> (kept as a comment)
      guide.xml: 2 edits made, 2 problems left

      """
  })
}
