// What the rows of a batch are called. A file gives each row a name, which may be blank or shared.
// The name that's shown has the row's line number too, if that's needed to tell the rows apart.
import unicode

// `given` is empty if none of it can be seen, and `line` is none unless it's to be shown.
pub data Name { given: Text, line: Int? = none }

pub fn Name.shown(self) -> Text {
  if @line is some(line) { numbered(@given, line) } else { @given }
}

// True if the given name has this look, and is shown with a line number after it.
pub fn Name.is_numbered_as(self, look: Text) -> Bool {
  @line is not none and @given != "" and look_of(@given) == look
}

fn numbered(given: Str, line: Int) -> Text {
  if given.is_empty() { "line {line}" } else { "{given} (line {line})" }
}

// A row that's been read, but can't be named until the rest of its file has been.
pub type Entry { given: Text, look: Text, line: Int }

pub fn Entry.new(take given: Text, line: Int) -> Entry {
  look = look_of(given)
  Entry { given, look, line }
}

// Counts how many of a file's rows could be shown with each look.
pub type Roster { uses: Map<Text, Int> }

pub fn Roster.new() -> Roster { Roster { uses: Map() } }

pub fn Roster.add(edit self, entry: Entry) {
  @uses.increment(entry.look)
  @uses.increment(numbered(entry.look, entry.line))
}

// A row is shown as it's given, unless that's blank, or looks like another row's name with or
// without its line number. It then has its own line number, so no two rows look the same.
pub fn Roster.name_of(self, take entry: Entry) -> Name {
  if entry.look.is_empty() { return Name { given: "", line: entry.line } }
  if @uses.get(entry.look) == 1 { return Name { given: entry.given } }
  Name { given: entry.given, line: entry.line }
}

// What a reader sees of a name in a table, which replaces control characters. Names are only ever
// compared by this.
pub fn look_of(take name: Text) -> Text {
  // For speed, since in printable ASCII only the spacing can differ.
  if name.bytes.all(byte => byte is ' '..='~') {
    return if name.has(' ') { name.words().list().join(" ") } else { name }
  }

  var visible = ""
  for char in unicode.format_table([[name]], []).chars {
    if not unicode.is_default_ignorable(char) { visible.push_char(char) }
  }

  unicode.words(unicode.nfc(visible)).join(" ")
}
