fn declared(pairs: [(Str, Str)]) -> Entities {
  var entities = Entities()
  for (name, text) in pairs {
    value = Value.internal(Frozen.of("{text}"))
    entities.declare("&{name};", Entity { value, at: messages.start_of("dtd") })
  }

  entities
}

fn value_of(quoted: Str) -> Text {
  entities = declared([
    ("quote", `"'`),
    ("quote", "ignored"),
    ("nested", "(&quote;\n&#38;)"),
    ("tag", "<b/>"),
    ("loop", "&loop;"),
  ])
  var input = Input("f", Frozen.of("{quoted}"), 100)
  value = entities.attribute_value(edit input) catch e { return "{e}" }
  value + input.problems.map(problem => " [{problem.message}]").join("")
}

test value_of {
  "'a\tb\nc&#10;d'"    => "a b c\nd"
  `"&lt;&amp;lt;'"`    => "<&lt;'"
  `"&gt;&apos;&quot;"` => `>'"`
  `"&nested;"`         => `("' &)`
  `"a&unknown;b"`      => "ab [the entity &unknown; isn't declared]"
  `"&tag;"`            => `f:1:2 (in &tag;): an attribute's value can't have "<" in it`
  `"&loop;"`           => "f:1:2: an entity refers to itself: &loop; -> &loop;"
  `"&quote;`           => "f:1:1: this value is never closed"
}

test "recursion is found without expanding anything" {
  entities = declared([("a", "&ok;&b;"), ("b", "<x y='&c;'/>"), ("c", "&ok;&b;"), ("ok", "")])
  expect entities.refuse_recursion() fails Refusal {
    message: "an entity refers to itself: &a; -> &b; -> &c; -> &b;",
    ..,
  }
}

test "what only looks like a reference isn't recursion" {
  entities =
    declared([("a", "<!-- &a; --><![CDATA[&a;]]><?p &a;?>&a &amp;a; &b;&b;"), ("b", "&c;")])
  expect entities.refuse_recursion() succeeds
}

type Number = Int where 0 <= it < 4

test "entities are refused just when one leads back to itself" (links: List<(Number, Number)>) {
  texts =
    List.filled_by(4, n => links.filter(link => link.0 == n).map(link => "&e{link.1};").join(""))
  entities = declared([("e0", texts[0]), ("e1", texts[1]), ("e2", texts[2]), ("e3", texts[3])])

  // A link is in no cycle if nothing leads on from it. Drop those until only cycles are left.
  var left = links
  for _ in 0..4 {
    left = left.filter(link => left.any(next => next.0 == link.1))
  }

  if left.is_empty() {
    expect entities.refuse_recursion() succeeds
  } else {
    expect entities.refuse_recursion() fails Refusal { .. }
  }
}
