// The `allowed` command.
import server/scenarios { CommandResult, run_command, write_file }
import ../samples { letters }
import ./harness { parts, printed, refused, run_on, with_tool, xml }

test "the allowed command answers for an invalid document too" with scenarios {
  with_tool(() => {
    expect run_command("allowed --dtd list.dtd bad.xml /list") == CommandResult {
      stdout: "bad.xml:1:1: <list> is (item+)\n  bad.xml:1:1: at the end: <item>\n",
    }

    expect run_command("allowed --dtd list.dtd bad.xml /list/item")
      == refused("bad.xml: there's no /list/item")
    write_file("a.xml", "<other/>")
    expect run_command("allowed --dtd list.dtd a.xml /other")
      == refused("a.xml:1:1: <other> isn't declared")
  })
}

test "a cursor may be in an entity's file, or on either side of its reference" with scenarios {
  with_tool(() => {
    write_file("e.xml", "<item/> ")
    write_file(
      "a.xml",
      "<!DOCTYPE list SYSTEM 'list.dtd' [<!ENTITY e SYSTEM 'e.xml'>]>\n<list> &e; </list>",
    )
    for cursor in ["2:7", "e.xml:1:1"] {
      expect run_command("allowed a.xml {cursor}").stdout.lines()[1]
        == "  e.xml:1:1: before child 1, <item>: <item>"
    }

    for cursor in ["2:11", "e.xml:1:8"] {
      expect run_command("allowed a.xml {cursor}").stdout.lines()[1]
        == "  a.xml:2:12: at the end: <item>, </list>"
    }
  })
}

test "what's allowed after a break goes by the repair with the least work" with scenarios {
  with_tool(() => {
    dtd = "<!ELEMENT box ((list, para, img?) | (title, para, code?))>{parts}"
    expect printed(run_on("allowed d.xml 4:1", dtd, xml("box", "\n<para/>\n")), exit_code: 0) == [
      "d.xml:2:1: <box> is ((list, para, img?) | (title, para, code?))",
      "  d.xml:4:1: at the end, once what's before is repaired: <code>, </box>",
    ]
  })
}

test "plain names are listed first, before and after a break in an entity's file" with scenarios {
  with_tool(() => {
    dtd = """
      <!ELEMENT r (s+)><!ELEMENT s (((a, c) | b | a), s?)>{letters}
      <!ENTITY two SYSTEM "two.xml">
      """
    write_file("two.xml", "<s>\n<a/>\n<b/>\n<c/>\n</s>\n")
    outcome = run_on("allowed d.xml /r/s[2]", dtd, xml("r", "<s><b/></s>&two;"))
    expect printed(outcome, exit_code: 0) == [
      "two.xml:1:1: <s> is (((a, c) | b | a), s?)",
      "  two.xml:2:1: before child 1, <a>: <b>, <a>",
      "  two.xml:3:1: before child 2, <b>: <s>, <c>, </s>",
      "  two.xml:4:1: before child 3, <c>, once what's before is repaired: <s>, <c>, </s>",
      "  two.xml:5:1: at the end, once what's before is repaired: <s>, </s>",
    ]
  })
}
