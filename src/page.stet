// Lays out text for a terminal of 80 columns.
import unicode/wrapping

const width = 78

// Every family's label is padded to the longest, so that what's beside them lines up.
const family_label_width = "  Brambles: ".size

pub type Page { pub readonly lines: List<Text> = [] }

pub fn Page.new() -> Page { Page {} }

pub fn Page.line(edit self, text: Str) { @lines.push(text.trim_end()) }

pub fn Page.gap(edit self) { @line("") }

pub fn Page.heading(edit self, title: Str) {
  @gap()
  @line("== {title} ".pad_end(width, '='))
}

pub fn Page.paragraph(edit self, text: Str) {
  @gap()
  @labeled("", text)
}

// Wraps the text beside its label. The text's own line breaks count as spaces, and " / " ends a
// line of verse.
pub fn Page.labeled(edit self, label: Str, text: Str) {
  room = F64(width - label.size)
  flowed = text.replace("\n", " ").replace(" / ", "\n")
  rows = wrapping.at_spaces(flowed, room, word => F64(word.char_count()))
  for index, row in rows {
    @line(if index == 0 { label + row } else { " ".repeat(label.size) + row })
  }
}

pub fn Page.beside_family(edit self, label: Str, text: Str) {
  @labeled("  {label}".pad_end(family_label_width), text)
}

// Joins the items as in "a, b and c".
pub fn listed(items: [Text], conjunction: Str = "and") -> Text {
  if items.size < 2 { return items.join("") }
  last = items.size - 1
  "{items[..last].join(", ")} {conjunction} {items[last]}"
}

pub fn times(count: Int) -> Text {
  match count {
    1 => "once"
    2 => "twice"
    else => "{count} times"
  }
}
