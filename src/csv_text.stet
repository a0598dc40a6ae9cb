// Writes a comparison's rows as CSV.
import ./groups { Row }

const header =
  "group,speaker,recording,syllable,shape,kept,set_aside,p1,p2,p3,p4,p5,p6,p7,p8,p9,p10\n"

pub fn of_rows(rows: [Row]) -> Text {
  var text: Text = header
  for row in rows {
    text.add("{quoted(row.group)},{quoted(row.speaker)},{row.recording},{row.syllable},")
    if row.shape is some(shape) { text.add(shape.name) }
    text.add(",{row.kept},{row.set_aside}")
    for point in row.outline {
      text.push(',')
      if point is some(pitch) { text.add_int(pitch) }
    }

    text.push('\n')
  }

  text
}

// Just these four characters call for quotes. The csv package would also quote a name that starts
// with a byte-order mark.
fn quoted(name: Str) -> Text {
  if not name.bytes.any(byte => byte is ',' | '"' | '\r' | '\n') { return name }
  `"` + name.replace(`"`, `""`) + `"`
}
