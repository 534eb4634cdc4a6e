// Runs the real main on a simulated machine, for the tests of each command.
import server/scenarios { CommandResult, run_command, write_file }
import ../main

const list_dtd = "<!ELEMENT list (item+)>\n<!ELEMENT item (#PCDATA)>\n"

pub fn with_tool(scene: fn()) {
  files: List<(Str, [u8])> = [
    ("list.dtd", list_dtd),
    ("good.xml", "<list><item/></list>"),
    ("bad.xml", "<list/>"),
  ]
  scenarios.run(main.main, autostart: false, files: files, scene)
}

pub fn refused(message: Str) -> CommandResult {
  CommandResult { exit_code: 2, stderr: "dtd-adviser: {message}\n" }
}

// Runs a command on d.xml, whose root begins on line 2, and returns the lines that it prints.
pub fn run_on(command: Str, dtd: Str, root: Str, children: Str, exit_code: Int) -> List<Text> {
  write_file("d.dtd", dtd)
  write_file("d.xml", "<!DOCTYPE {root} SYSTEM \"d.dtd\">\n<{root}>\n{children}</{root}>\n")
  outcome = run_command(command)
  expect outcome.exit_code == exit_code and outcome.stderr == ""
  outcome.stdout.lines().map(line => "{line}")
}

pub fn repair_of(dtd: Str, text: Str, command: Str = "repair d.xml") -> CommandResult {
  write_file("d.dtd", dtd)
  write_file("d.xml", text)
  outcome = run_command(command)
  expect scenarios.read_file("d.xml") == text
  outcome
}

pub fn repaired_as(text: Str, report: [Str], exit_code: Int = 0) -> CommandResult {
  CommandResult { exit_code, stdout: text, stderr: report.map(line => "{line}\n").join("") }
}

pub fn doc(content: Str) -> Text { "<!DOCTYPE doc SYSTEM \"d.dtd\">\n<doc>\n{content}</doc>\n" }

pub const parts = """
  <!ELEMENT title (#PCDATA)><!ELEMENT para (#PCDATA)><!ELEMENT code (#PCDATA)>
  <!ELEMENT img EMPTY><!ATTLIST img src CDATA #REQUIRED>
  <!ELEMENT list (para+)><!ELEMENT figure (title, img)><!ELEMENT head (title, img)>
  """

pub const manual = """
  <!ELEMENT manual (title, chapter+)>
  <!ELEMENT chapter (title, (para | list)+, section*)>
  <!ELEMENT section (title, (para | list)+)><!ATTLIST section id ID #IMPLIED>
  <!ELEMENT title (#PCDATA)><!ELEMENT para (#PCDATA | xref)*>
  <!ELEMENT list (item+)><!ATTLIST list kind CDATA #IMPLIED><!ELEMENT item (para+)>
  <!ELEMENT xref EMPTY><!ATTLIST xref to IDREF #REQUIRED>
  """

pub const tied_letters = "<!ELEMENT a EMPTY><!ELEMENT b EMPTY><!ELEMENT c EMPTY><!ELEMENT t EMPTY>"
