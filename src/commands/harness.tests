// Runs the real main on a simulated machine, for the tests of each command.
import server/scenarios { CommandResult, run_command, write_file }
import ../main

const list_dtd = "<!ELEMENT list (item+)>\n<!ELEMENT item (#PCDATA)>\n"

pub fn with_tool(scene: fn()) {
  files: List<(Str, [u8])> = [
    ("list.dtd", list_dtd),
    ("good.xml", "<list><item/></list>"),
    ("bad.xml", "<list/>"),
  ]
  scenarios.run(main.main, autostart: false, files: files, scene)
}

pub fn refused(message: Str) -> CommandResult {
  CommandResult { exit_code: 2, stderr: "dtd-adviser: {message}\n" }
}

// A document whose DTD is d.dtd. Its root's start tag begins line 2.
pub fn xml(root: Str, content: Str, subset: Str = "") -> Text {
  "<!DOCTYPE {root} SYSTEM \"d.dtd\"{subset}>\n<{root}>{content}</{root}>\n"
}

// Saves d.dtd and d.xml, and runs a command, which mustn't change the document.
pub fn run_on(command: Str, dtd: Str, text: Str) -> CommandResult {
  write_file("d.dtd", dtd)
  write_file("d.xml", text)
  outcome = run_command(command)
  expect scenarios.read_file("d.xml") == text
  outcome
}

// The lines that a command printed, which has to have ended with this code and no message.
pub fn printed(outcome: CommandResult, exit_code: Int) -> List<Text> {
  expect outcome.exit_code == exit_code and outcome.stderr == ""
  outcome.stdout.lines().map(line => "{line}")
}

pub fn repair_of(dtd: Str, text: Str) -> CommandResult { run_on("repair d.xml", dtd, text) }

pub fn repaired_as(text: Str, report: [Str], exit_code: Int = 0) -> CommandResult {
  CommandResult { exit_code, stdout: text, stderr: report.map(line => "{line}\n").join("") }
}

pub const parts = """
  <!ELEMENT title (#PCDATA)><!ELEMENT para (#PCDATA)><!ELEMENT code (#PCDATA)>
  <!ELEMENT img EMPTY><!ATTLIST img src CDATA #REQUIRED>
  <!ELEMENT list (para+)><!ELEMENT figure (title, img)><!ELEMENT head (title, img)>
  """

pub const manual = """
  <!ELEMENT manual (title, chapter+)>
  <!ELEMENT chapter (title, (para | list)+, note?, section*)>
  <!ELEMENT section (title, (para | list)+)><!ATTLIST section id ID #IMPLIED>
  <!ELEMENT note (title, para+)><!ATTLIST note id ID #IMPLIED kind CDATA #IMPLIED>
  <!ELEMENT title (#PCDATA)><!ELEMENT para (#PCDATA | xref)*>
  <!ELEMENT list (item+)><!ATTLIST list kind CDATA #IMPLIED><!ELEMENT item (para+)>
  <!ELEMENT xref EMPTY><!ATTLIST xref to IDREF #REQUIRED>
  """
