// Small helpers for putting sentences together and fitting them to the screen.
import unicode/wrapping

const columns = 76

pub fn capitalized(text: Str) -> Text {
  first = text.first_bytes(1)
  "{first.upper_ascii()}{text[first.size..]}"
}

// Joins items as in "a, b and c".
pub fn listed(items: [Text]) -> Text {
  if items.size <= 1 { return items.join("") }
  "{items[..items.size - 1].join(", ")} and {items[items.size - 1]}"
}

pub fn paragraph(sentences: [Text]) -> Text { sentences.filter(text => text != "").join(" ") }

pub fn paragraphs(texts: [Text]) -> Text { texts.filter(text => text != "").join("\n\n") }

// A line that already fits keeps its spacing.
pub fn screen_lines(text: Str) -> List<Text> {
  var lines = List<Text>()
  for line in text.lines() {
    if line.size <= columns {
      lines.push(line)
    } else {
      lines.append(wrapping.at_spaces(line, F64(columns), word => F64(word.size)))
    }
  }

  lines
}

expect capitalized("the key") == "The key" and capitalized("") == ""
expect listed(["a"]) == "a" and listed(["a", "b", "c"]) == "a, b and c"
expect paragraph(["One.", "", "Two."]) == "One. Two."
expect screen_lines("  a  b\n\n{"x".repeat(75)} y") == ["  a  b", "", "x".repeat(75), "y"]
