// Changes parts of a file, and copies all the rest of it byte for byte.
import ./encoding { Encoding }

// `text` is what `bytes` are decoded as.
pub data Original { bytes: [u8], encoding: Encoding, text: Str }

// Puts `text` in place of a range of the decoded text.
pub data Patch { start: Size, end: Size, text: Text }

// The same, for a range of the file's bytes.
data Splice { start: Size, end: Size, bytes: List<u8> }

// The patches have to be in order, and can't overlap.
pub fn apply(original: Original, patches: [Patch]) -> List<u8> {
  claim if patches.is_empty() { result == original.bytes }

  spliced(original.bytes, splices_for(original, patches))
}

fn splices_for(original: Original, patches: [Patch]) -> List<Splice> {
  claim result.size == patches.size

  var splices = List<Splice>(), in_text: Size = 0, in_file = original.encoding.mark_size
  for patch in patches {
    start = original.pass(in_file, original.text[in_text..patch.start])
    in_file = original.pass(start, original.text[patch.start..patch.end])
    in_text = patch.end
    splices.push(Splice { start, end: in_file, bytes: original.encoding.encode(patch.text) })
  }

  splices
}

// Where a stretch of the text ends in the file, if it begins at `start` there.
fn Original.pass(self, start: Size, stretch: Str) -> Size {
  start + @encoding.size_in_file(stretch, @bytes[start..])
}

// The file as far as `end`, with these splices made.
spec fn with_splices(bytes: [u8], splices: [Splice], end: Int) -> [u8] {
  last = splices.last() else return bytes.slice(0, end) else []
  with_splices(bytes, splices[..splices.size - 1], last.start)
    + last.bytes
    + (bytes.slice(last.end, end) else [])
}

fn spliced(bytes: [u8], splices: [Splice]) -> List<u8> {
  claim result == with_splices(bytes, splices, bytes.size)

  var output = List<u8>(), copied: Size = 0
  for done, splice in splices {
    invariant every end in copied..=bytes.size {
      with_splices(bytes, splices[..done], end) == output + bytes[copied..end]
    }

    output.extend(bytes[copied..splice.start])
    output.extend(splice.bytes)
    copied = splice.end
  }

  output.extend(bytes[copied..])
  output
}
