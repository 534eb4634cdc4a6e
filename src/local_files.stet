// Finds and reads the files that a document or its DTD names. Nothing is fetched from a network.
import io
import system

// A file as a declaration names it. A relative name starts from the folder of `declared_in`.
pub data FileName { system_id: Text, declared_in: Frozen<Text> }

pub data Unreadable { reason: Text, is_too_large: Bool = false }

// A system identifier is a URI, but people also write plain paths with spaces or a stray % in them.
pub fn FileName.path(self) -> Text {
  written = without_scheme(@system_id)
    else fail Unreadable { reason: "{@system_id} isn't a local file, and nothing is fetched" }
  path = written.percent_decode() else "{written}"
  if not path.starts_with("/") and @declared_in.cut_last('/') is (folder, some(_)) {
    "{folder}/{path}"
  } else {
    path
  }
}

const scheme_characters = ascii_set_where(c => c.is_letter() or c.is_digit() or "+-.".has(c))

// Returns none if the URI is for another host, or isn't for a file.
fn without_scheme(uri: Str) -> Str? {
  size = uri.bytes.skip(0, scheme_characters)
  has_scheme = size > 0 and uri.get(size) == ':'
  if has_scheme and not uri[..size].equals_no_case_ascii("file") { return none }
  rest = if has_scheme { uri[size + 1..] } else { uri }
  host_and_path = rest.strip_prefix("//") else return rest
  path = host_and_path.trim_prefix("localhost")
  if path.starts_with("/") { path } else { none }
}

// A pipe or a device is refused, since reading one might never end.
pub fn read(file: Str, max_bytes: Int = system.no_limit) -> List<u8> {
  claim before io.read(_, most) { most == max_bytes }
  claim if fails Unreadable { is_too_large: true, .. } {
    io.read failed io.Error { reason: :too_large, .. }
      or io.stat failed io.Error { reason: :too_large, .. }
  }

  path = system.any_path(file)
  {
    if io.stat(path) is some(stat) and stat.kind is not :file {
      fail Unreadable { reason: "{file}: not a regular file" }
    }

    io.read(path, max_bytes)
  } catch io.Error(error) {
    fail Unreadable { reason: error.unquoted(), is_too_large: error.reason is :too_large }
  }
}
