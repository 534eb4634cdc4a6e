import ./automaton { Automaton }
import ./entities { Entity }
import ./graph { Search }
import ./model { Shape, Word }

fn parsed(text: Str) -> ContentModel {
  var input = Input("document", Frozen.of(""), 100), entities = Entities()
  input.enter_dtd("f", Frozen.of("{text}"))
  input.declaration_depth = 1
  entities.declare("%inline;", Entity { value: :internal(Frozen.of("b|i")), at: input.here() })
  parse(edit input, entities)
}

fn shown(text: Str) -> Text {
  parsed(text).text catch e { "{e}" }
}

test shown {
  "EMPTY"                 => "EMPTY"
  "( #PCDATA )*"          => "(#PCDATA)"
  "(#PCDATA|%inline;)*"   => "(#PCDATA | b | i)*"
  "(a ,( %inline;)+,c?)*" => "(a, (b | i)+, c?)*"
  "(#PCDATA|a)"           => `f:1:11: expected ")*"`
  "(a,b|c)"               => `f:1:5: a group can't have both "," and "|"`
  "(a b)"                 => `f:1:4: expected ",", "|" or ")"`
  "(a|#PCDATA)"           => "f:1:4: expected a name"
  "()"                    => "f:1:2: expected a name"
  "a"                     => `f:1:1: expected EMPTY, ANY or "("`
}

test "a written pattern accepts what the model does" (shape: Shape, word: Word) {
  found = parsed(shape.group())
  expect found.text == shape.group()

  :elements(pattern) = found.content else panic("a group has element content")
  var search = Search()
  names = model.names(word)
  expect Automaton(pattern).accepts(names, edit search) == shape.accepts(names)
}

test "groups may be nested 128 deep" {
  expect parsed("(".repeat(128) + "a" + ")*".repeat(128)) succeeds
  expect shown("(".repeat(129)) == "f:1:130: groups are nested more than 128 deep"
}
