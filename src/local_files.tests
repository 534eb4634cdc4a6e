fn path_of(system_id: Str) -> Text {
  FileName { system_id, declared_in: Frozen.of("books/guide.xml") }.path() catch e { e.reason }
}

test path_of {
  "book.dtd"                      => "books/book.dtd"
  "../my%20dtd/a b.dtd"           => "books/../my dtd/a b.dtd"
  "100%.ent"                      => "books/100%.ent"
  "/dtd/book.dtd"                 => "/dtd/book.dtd"
  "file:///dtd/book.dtd"          => "/dtd/book.dtd"
  "FILE://localhost/dtd/book.dtd" => "/dtd/book.dtd"
  "file://example.org/a"          => "file://example.org/a isn't a local file, and nothing is fetched"
  "http://example.org/a"          => "http://example.org/a isn't a local file, and nothing is fetched"
}
