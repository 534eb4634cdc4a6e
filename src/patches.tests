// How a file begins in each encoding.
table opening(saved: Encoding) -> Str {
  :utf8                                         => ""
  :marked_utf8 or :big_endian or :little_endian => "\u{FEFF}"
  :ascii                                        => "<?xml encoding='US-ASCII'?>"
  :latin1                                       => "<?xml encoding='ISO-8859-1'?>"
}

table Bit         | written: Str {
  letter          | "a"
  accent          | "é"
  hyphen          | "‑"
  face            | "😀"
  line_feed       | "\n"
  carriage_return | "\r"
  both            | "\r\n"
}

test "a patch changes nothing around it, whatever the encoding and the line ends" (
  saved: Encoding,
  stretches: [List<Bit>; 5],
) {
  [a, b, c, d, e] = stretches.map(
    bits => bits.filter(bit => saved.can_write(bit.written)).map(bit => "{bit.written}").join("")
  ) else panic("there are five")
  bytes = saved.encode("{opening(saved)}{a}<{b}>{c}|{d}")
  text = encoding.decode("f", bytes)
  original = Original { bytes, encoding: encoding.detect("f", bytes), text }
  expect original.encoding == saved and apply(original, []) == bytes

  start = text.find_last('<') else panic("it was written")
  end = (text.find_last('>') else panic("it was written")) + 1
  bar = text.find('|') else panic("it was written")
  patches = [Patch { start, end, text: "" }, Patch { start: bar, end: bar, text: e }]
  expect apply(original, patches) == saved.encode("{opening(saved)}{a}{c}{e}|{d}")
}
