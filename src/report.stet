// Words what the program has found.
import ./reader { Reading }

// `reading` is none for a line that the old program skips.
pub fn describe_reading(reading: Reading?) -> Text {
  found = reading else return "nothing, as the line is skipped"
  var text = "{found.layout.title}"
  for index, field in found.layout.fields() {
    value = found.values[index].map(value => "{value}") else "error"
    text.add(" {field.name}={value}")
  }

  text
}
