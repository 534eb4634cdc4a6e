// The command line, its output and its exit codes.
import cli
import io
import ./allowed
import ./document { Document, Source }
import ./expansion
import ./messages { Refusal }
import ./selection { NoSuchPlace }
import ./validation

// Validates XML against a DTD, and suggests the fewest child elements to insert or remove.
data Options {
  dtd: cli.File?,  // use this DTD in place of the file that a DOCTYPE names
  max_expansion: Limit = expansion.default_limit,  // the most entity text for one document
  command: Command,
}

type Command =
  | check(files: Files)                   // validate documents, and suggest repairs
  | allowed(file: cli.File, place: Text)  // list what may come at LINE:COLUMN, or in /book/part[2]

type Files = List<cli.File> where it.size > 0
type Limit = Int where 0 <= it <= 1 << 48

Options is cli.Cli {
  dtd as "--dtd FILE", max_expansion as "--max-expansion BYTES", command as "COMMAND"
}

// With several documents, the exit code is the highest of theirs.
table Outcome | exit_code: u8 {
  done        | 0
  invalid     | 1
  refused     | 2
  output_lost | 3
}

// Why a command couldn't be carried out on a document.
type Stopped { message: Text }

fn Stopped.report(self) -> Outcome {
  io.print_error("dtd-adviser: {messages.printable(@message)}")
  :refused
}

fn read_source(file: cli.File) -> Source {
  bytes = io.read(file.path()) catch e { fail Stopped { message: e.unquoted() } }
  Source.decode(file.text(), bytes) catch e { fail Stopped { message: "{e}" } }
}

// What all the documents are read with. The DTD is read just once, since it may be a pipe.
type Reader { dtd: Source?, max_expansion: Limit }

fn Reader.new(options: Options) -> Reader {
  dtd = if options.dtd is some(chosen) { some(read_source(chosen)) } else { none }
  Reader { dtd, max_expansion: options.max_expansion }
}

fn Reader.document(self, file: cli.File) -> Document {
  source = read_source(file)
  document.read(source, @dtd, @max_expansion) catch e { fail Stopped { message: "{e}" } }
}

fn print_lines<E>(write: fn(fn(Str) fails io.Error) fails E) {
  io.with_stdout(add => write(line => add(messages.printable(line) + "\n")))
}

fn check(file: cli.File, reader: Reader) -> Outcome {
  // The report is of all the problems, and the exit code is 0 only if there are none.
  claim before validation.report(_, reported, _) {
    any validation.problems(_) returned found { found == reported }
  }

  claim if succeeds and result is not :refused {
    validation.report returned _ and any validation.problems(_) returned found {
      result.exit_code == if found.is_empty() { 0 } else { 1 }
    }
  }

  claim if succeeds { (result is :refused) == Reader.document(file: file) failed _ }

  problems = validation.problems(reader.document(file)) catch e { return e.report() }
  print_lines(print => validation.report(file.text(), problems, print))
  if problems.is_empty() { :done } else { :invalid }
}

fn list_allowed(file: cli.File, place: Str, reader: Reader) -> Outcome {
  parsed = reader.document(file) catch e { return e.report() }
  chosen = selection.find(parsed, place) catch e {
    return Stopped { message: "{file.text()}: {e.message}" }.report()
  }

  print_lines(print => allowed.report(parsed, chosen, print)) catch Refusal(refusal) {
    return Stopped { message: "{refusal}" }.report()
  }

  :done
}

fn run(options: Options) -> u8 {
  claim before document.read(_, _, limit) { limit == options.max_expansion }

  // A good document never hides a bad one.
  claim if succeeds {
    every check(_, _) returned outcome { outcome.exit_code <= result }
  }

  reader = Reader(options) catch e { return e.report().exit_code }
  match options.command {
    :check(files) => {
      var exit_code = Outcome.done.exit_code
      for file in files { exit_code = max(exit_code, check(file, reader).exit_code) }
      exit_code
    }
    :allowed(file, place) => list_allowed(file, place, reader).exit_code
  }
}

fn main() -> u8 {
  options = cli.read<Options>("dtd-adviser") catch e { return cli.report(e) }
  run(options) catch e {
    io.report(Outcome.output_lost.exit_code, "dtd-adviser: output was lost: {e}")
  }
}
