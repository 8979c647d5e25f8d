// Chooses the labels of the graph's exits, which are the outputs that come from filters.

// Only letters, digits and _, so it needs no escaping, and can't be taken for a track's specifier.
internal type ExitLabel { pub readonly text: Text }
  claim is_word(@text)

// Returns a different label for each exit. One whose name is empty goes by its position.
internal fn label_exits(names: [Text]) -> List<ExitLabel> {
  claim result.size == names.size and are_distinct(result)

  // Numbers alone can't clash, so a graph whose outputs all belong to files needs no table.
  if names.all(name => name.is_empty()) {
    return List.filled_by(names.size, at => ExitLabel { text: wanted_label("", at) })
  }

  wanted = List.filled_by(names.size, at => wanted_label(names[at], at))

  // Every label that's wanted gets its owner before any suffix is tried, so that a suffix can't
  // take a later exit's name. An exit with no name comes before any that's named like its label.
  var owners = Map<Text, Size>()
  for at, label in wanted {
    if names[at].is_empty() or not owners.has(label) { owners[label] = at }
  }

  var labels = List<ExitLabel>()
  for at, label in wanted {
    var text = copy label
    if owners.get(label) != at {
      text.add("_{at}")
      while owners.has(text) { text.push('_') }
      owners[text] = at
    }

    labels.push(ExitLabel { text })
  }

  labels
}

fn wanted_label(name: Str, position: Size) -> Text {
  if name.is_empty() { return "out{position}" }

  var label = ""
  for character in name.chars {
    label.push_char(if character is 'a'..='z' | 'A'..='Z' | '0'..='9' { character } else { '_' })
  }

  label
}

internal spec fn are_distinct(labels: [ExitLabel]) -> Bool {
  every at, label in labels {
    every earlier in 0..at { labels[earlier].text != label.text }
  }
}

spec fn is_word(text: [u8]) -> Bool {
  text.size > 0 and every byte in text { byte is 'a'..='z' | 'A'..='Z' | '0'..='9' | '_' }
}
