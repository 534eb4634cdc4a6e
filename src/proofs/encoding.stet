// Why decoding can shrink a file only so far.
part of encoding

proof fn halved_at_most(text: [u8]) {
  claim text.size <= 2 * text.replace("\r\n", "\n").size
  decreases text.size

  if text.find_bytes("\r\n") is some(at) { halved_at_most(text[at + 2..]) }
}
