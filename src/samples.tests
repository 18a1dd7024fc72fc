// Short ways for tests to write their input.
import ./catalog { Catalog }
import ./checksums { EntryReader }
import ./release_lists { ListReader }

pub fn parse_catalog(text: Str) -> Catalog {
  var reader = ListReader.new(), entries = EntryReader.new()
  for line in text.lines() { reader.read_line(line, edit entries) }
  reader.end_section()
  reader.into_catalog()
}
