// The command line, its output and its exit codes.
import cli
import io
import unix { Stderr }
import ./allowed
import ./document { Document, Source }
import ./encoding
import ./expansion
import ./input { FileTexts }
import ./messages { Refusal }
import ./patches { Original }
import ./rewriting { Rewritten, TooMuchToInsert }
import ./selection { NoSuchPlace }
import ./validation

// Validates XML against a DTD, and suggests the fewest child elements to insert or remove.
data Options {
  dtd: cli.File?,  // use this DTD in place of the file that a DOCTYPE names
  max_expansion: Limit = expansion.default_limit,  // the most entity text for one document
  keep_removed: Bool,  // have repair keep each removed child in its place, as a comment
  command: Command,
} where not keep_removed or command is :repair(_), "--keep-removed is only for repair"

type Command =
  | check(files: Files)                   // validate documents, and suggest repairs
  | allowed(file: cli.File, place: Text)  // list what may come at LINE:COLUMN, or in /book/part[2]
  | repair(file: cli.File)                // print the document with the suggested edits made

type Files = List<cli.File> where it.size > 0
type Limit = Int where 0 <= it <= 1 << 48

Options is cli.Cli {
  dtd as "--dtd FILE", max_expansion as "--max-expansion BYTES", command as "COMMAND"
}

// With several documents, the exit code is the highest of theirs.
table Outcome | exit_code: u8 {
  done        | 0
  invalid     | 1
  refused     | 2
  output_lost | 3
  pipe_closed | 141
}

// Why a command couldn't be carried out on a document.
type Stopped { message: Text }

fn Stopped.report(self) -> Outcome {
  io.print_error("dtd-adviser: {messages.printable(@message)}")
  :refused
}

fn read_bytes(file: cli.File) -> List<u8> {
  io.read(file.path()) catch e { fail Stopped { message: e.unquoted() } }
}

fn read_source(file: cli.File) -> Source { decode(file, read_bytes(file)) }

fn decode(file: cli.File, bytes: [u8]) -> Source {
  Source.decode(file.text(), bytes) catch e { fail Stopped { message: "{e}" } }
}

// What all the documents are read with. The DTD is read just once, since it may be a pipe.
type Reader { dtd: Source?, max_expansion: Limit, file_texts: FileTexts = Map() }

fn Reader.new(options: Options) -> Reader {
  dtd = if options.dtd is some(chosen) { some(read_source(chosen)) } else { none }
  Reader { dtd, max_expansion: options.max_expansion }
}

fn Reader.document(self, file: cli.File) -> Document { @parse(read_source(file)) }

fn Reader.parse(self, source: Source) -> Document {
  document.read(source, @dtd, @max_expansion, @file_texts) catch e {
    fail Stopped { message: "{e}" }
  }
}

fn print_lines<E>(write: fn(fn(Str) fails io.Error) fails E) {
  io.with_stdout(add => write(line => add(messages.printable(line) + "\n")))
}

fn check(file: cli.File, reader: Reader) -> Outcome {
  // The report is of all the problems, and the exit code is 0 only if there are none.
  claim before validation.report(_, reported, _) {
    any validation.problems(_) returned found { found == reported }
  }

  claim if succeeds and result is not :refused {
    validation.report returned _ and any validation.problems(_) returned found {
      result.exit_code == if found.is_empty() { 0 } else { 1 }
    }
  }

  claim if succeeds { (result is :refused) == Reader.document(file: file) failed _ }

  problems = validation.problems(reader.document(file)) catch e { return e.report() }
  print_lines(print => validation.report(file.text(), problems, print))
  if problems.is_empty() { :done } else { :invalid }
}

fn list_allowed(file: cli.File, place: Str, reader: Reader) -> Outcome {
  parsed = reader.document(file) catch e { return e.report() }
  chosen = selection.find(parsed, place) catch e {
    return Stopped { message: "{file.text()}: {e.message}" }.report()
  }

  print_lines(print => allowed.report(parsed, chosen, print)) catch Refusal(refusal) {
    return Stopped { message: "{refusal}" }.report()
  }

  :done
}

fn repair(file: cli.File, reader: Reader, keep_removed: Bool) -> Outcome {
  // Nothing is printed for a document that's refused, or before the output has been checked.
  claim before io.with_stdout(_) { problems_left returned _ }
  claim if succeeds and result is :refused { io.with_stdout never called }
  claim if succeeds and result.exit_code <= 1 {
    io.with_stdout returned _ and any problems_left(_, _, _) returned count {
      result.exit_code == if count == 0 { 0 } else { 1 }
    }
  }

  (rewritten, same_files) = rewrite_file(file, reader, keep_removed) catch e { return e.report() }
  left = problems_left(file, rewritten, same_files) catch e { return e.report() }
  io.with_stdout(add => add(rewritten.bytes))

  // Nothing else tells of the edits, so losing this is losing output too.
  match Stderr.write(rewritten.report(file.text(), left)) {
    :done => if left == 0 { :done } else { :invalid }
    :failed(:closed) => :pipe_closed
    :failed(_) => :output_lost
  }
}

// Also returns a reader with the other files as they were read, since they might change.
fn rewrite_file(file: cli.File, reader: Reader, keep_removed: Bool) -> (Rewritten, Reader) {
  bytes = read_bytes(file)
  source = decode(file, bytes)
  saved_as = encoding.detect(file.text(), bytes) catch _ { panic("the file has been decoded") }
  original = Original { bytes, encoding: saved_as, text: source.text }
  parsed = reader.parse(source)
  rewritten = rewriting.rewrite(parsed, original, keep_removed) catch TooMuchToInsert(_) {
    fail Stopped { message: "{file.text()}: too much to insert" }
  }

  (rewritten, Reader { ..reader, dtd: parsed.dtd_file, file_texts: parsed.file_texts })
}

// Checks the output as if it had replaced the file.
fn problems_left(file: cli.File, rewritten: Rewritten, reader: Reader) -> Size {
  problems = validation.problems(reader.parse(decode(file, rewritten.bytes)))

  // What was held back still doesn't fit, so this leaves no room for anything else.
  if problems.count(problem => not problem.suggestions.is_empty()) != rewritten.held_back_count() {
    panic("a repair left children that don't fit")
  }

  problems.size
}

fn run(options: Options) -> u8 {
  claim before document.read(_, _, limit, _) { limit == options.max_expansion }

  // A good document never hides a bad one.
  claim if succeeds {
    every check(_, _) returned outcome { outcome.exit_code <= result }
  }

  reader = Reader(options) catch e { return e.report().exit_code }
  match options.command {
    :check(files) => {
      var exit_code = Outcome.done.exit_code
      for file in files { exit_code = max(exit_code, check(file, reader).exit_code) }
      exit_code
    }
    :allowed(file, place) => list_allowed(file, place, reader).exit_code
    :repair(file) => repair(file, reader, options.keep_removed).exit_code
  }
}

fn main() -> u8 {
  options = cli.read<Options>("dtd-adviser") catch e { return cli.report(e) }
  run(options) catch e {
    io.report(Outcome.output_lost.exit_code, "dtd-adviser: output was lost: {e}")
  }
}
