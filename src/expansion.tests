test "an entity may be used twice, but not inside itself" {
  var expansion = Expansion(100)
  expansion.enter("&a;", 1)
  expansion.enter("&b;", 1)
  expansion.leave()
  expansion.enter("&b;", 1)
  expect expansion.enter("&a;", 1) fails Refused.recursive(["&a;", "&b;", "&a;"])
}

test "every use counts toward the limit, which may be reached but not passed" {
  var expansion = Expansion(10)
  expansion.enter("&a;", 4)
  expansion.leave()
  expansion.enter("&a;", 4)
  expect expansion.enter("&b;", 3) fails Refused.too_large(["&a;", "&b;"], 10)
  expect expansion.enter("&c;", 2) succeeds
}

test "a message gives the chain of names" {
  expect Refused.too_large(["%a;", "%b;"], 2_000).message()
    == "entities expand beyond the limit of 2,000 bytes: %a; -> %b;"
}
