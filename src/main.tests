// These tests run the real main on a simulated machine.
import server/scenarios { CommandResult, run_command, write_file }

const list_dtd = "<!ELEMENT list (item+)>\n<!ELEMENT item (#PCDATA)>\n"

fn with_tool(scene: fn()) {
  files: List<(Str, [u8])> = [
    ("list.dtd", list_dtd),
    ("good.xml", "<list><item/></list>"),
    ("bad.xml", "<list/>"),
  ]
  scenarios.run(main, autostart: false, files: files, scene)
}

fn refused(message: Str) -> CommandResult {
  CommandResult { exit_code: 2, stderr: "dtd-adviser: {message}\n" }
}

const bad_report = """
  bad.xml:1:1: the children of <list> don't fit (item+); the shortest repair is 1 edit:
    bad.xml:1:1: insert <item> at the end
  bad.xml: 1 problem

  """

test "each outcome has its exit code" with scenarios {
  with_tool(() => {
    expect run_command("check --dtd list.dtd good.xml")
      == CommandResult { stdout: "good.xml: valid\n" }
    expect run_command("check --dtd list.dtd bad.xml")
      == CommandResult { exit_code: 1, stdout: bad_report }
    expect run_command("check good.xml")
      == refused("good.xml:1:1: there's no DOCTYPE to check against; name a DTD with --dtd")
    expect run_command("check --dtd none.dtd good.xml")
      == refused("none.dtd: no such file or folder")
    expect run_command("check").exit_code == 2
  })
}

test "a document that can't be read doesn't stop the others" with scenarios {
  with_tool(() => {
    expect run_command("check --dtd list.dtd none.xml bad.xml good.xml") == CommandResult {
      ..refused("none.xml: no such file or folder"),
      stdout: "{bad_report}good.xml: valid\n",
    }
  })
}

test "the limit on expansion can be chosen" with scenarios {
  with_tool(() => {
    write_file(
      "e.xml",
      `<!DOCTYPE a [<!ELEMENT a ANY><!ENTITY b "1234"><!ENTITY c "&b;&b;">]><a>&c;</a>`,
    )
    expect run_command("check --max-expansion 14 e.xml").exit_code == 0
    expect run_command("check --max-expansion 13 e.xml")
      == refused("e.xml:1:73: entities expand beyond the limit of 13 bytes: &c; -> &b;")
  })
}
