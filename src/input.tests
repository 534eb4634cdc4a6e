test "lines and columns count characters" {
  var input = Input("f", Frozen.of("a\n  größe='x y'"), 0)
  expect input.name() == "a" and input.skip_space() and input.name() == "größe"
  expect "{input.here()}" == "f:2:8"
  expect input.eat("=") and input.quoted() == "x y" and input.is_at_end()
}

test "a name ends with its entity, whose place is that of the reference" {
  var input = Input("f", Frozen.of(" after"), 10)
  input.advance(1)
  input.enter("&e;", Frozen.of("\ninside"), input.here())
  expect input.skip_space() and input.name() == "inside" and input.is_at_end()
  expect "{input.here()}" == "f:1:2 (in &e;)"

  input.leave()
  expect input.name() == "after" and "{input.here()}" == "f:1:7"
}

test "text that's too large isn't entered" {
  var input = Input("f", Frozen.of(""), 3)
  expect input.enter("&e;", Frozen.of("four"), input.here()) fails Refusal {
    message: "entities expand beyond the limit of 3 bytes: &e;",
    ..,
  }
}
