// Chooses the labels of the graph's exits, which are the outputs that come from filters.

// An exit is labeled by its position among the exits, or by a name.
internal type ExitName = numbered | named(Name)

type Name = Text where not it.is_empty()

// Only letters, digits and _, so it needs no escaping, and can't be taken for a track's specifier.
internal type ExitLabel { pub readonly text: Text }
  claim is_word(@text)

// Returns a different label for each exit.
internal fn label_exits(names: [ExitName]) -> List<ExitLabel> {
  claim result.size == names.size and are_distinct(result)
  claim every at, label in result { suits(label.text, names, at) }

  // Numbers alone can't clash, so a graph whose outputs all belong to files needs no table.
  if names.all(name => name is :numbered) {
    return List.filled_by(names.size, at => ExitLabel { text: wanted_label(:numbered, at) })
  }

  wanted = List.filled_by(names.size, at => wanted_label(names[at], at))

  prove every at, label in wanted { label == ideal_label(names, at) and is_word(label) }

  // Every label that's wanted gets its owner before any suffix is tried, so that a suffix can't
  // take a later exit's name. A numbered exit comes before any that's named like its label.
  var owners = Map<Text, Size>()
  for at, label in wanted {
    invariant every text, owner in owners { owner < at and wanted[owner] == text }
    invariant every other in 0..at {
      owners.get(wanted[other]) is some(owner)
        and (owner == other or comes_first(names, owner, other))
    }

    if names[at] is :numbered or not owners.has(label) { owners[label] = at }
  }

  var labels = List<ExitLabel>()
  spec first_owners = owners
  prove every at, label in wanted {
    owners.has(label) and (owners[label] != at) == gives_way(names, at)
  }

  for at, label in wanted {
    invariant every text, owner in first_owners { owners.get(text) == owner }
    invariant labels.size == at and every done, chosen in labels {
      owners.get(chosen.text) == done and suits(chosen.text, names, done)
    }

    var text = copy label
    if owners.get(label) != at {
      text.add("_{at}")
      while owners.has(text) {
        invariant is_word(text) and text.starts_with(label + "_" + signed_decimal(at))
        decreases owners.keys().count(other => other.size >= text.size)

        text.push('_')
      }

      owners[text] = at
    }

    labels.push(ExitLabel { text })
  }

  labels
}

fn wanted_label(name: ExitName, position: Size) -> Text {
  claim result == label_for(name, position) and is_word(result)

  :named(text) = name else return "out{position}"

  var label = ""
  for character in text.chars {
    label.push_char(if character is 'a'..='z' | 'A'..='Z' | '0'..='9' { character } else { '_' })
  }

  label
}

// An exit has its ideal label unless another has a better right to it, and then it has a suffix.
internal spec fn suits(label: [u8], names: [ExitName], at: Int) -> Bool {
  ideal = ideal_label(names, at)
  if gives_way(names, at) {
    label.starts_with(ideal + "_" + signed_decimal(at))
  } else {
    label == ideal
  }
}

spec fn ideal_label(names: [ExitName], at: Int) -> [u8] {
  name = names.get(at) else return []
  label_for(name, at)
}

spec fn label_for(name: ExitName, position: Int) -> [u8] {
  match name {
    :numbered => "out" + signed_decimal(position)
    :named(text) => spelling(text)
  }
}

internal spec fn spelling(name: [u8]) -> List<u8> {
  utf8_chars(name)
    .map(point => if point is 65..=90 | 97..=122 | 48..=57 | 95 { u8(point) } else { '_' })
}

spec fn gives_way(names: [ExitName], at: Int) -> Bool {
  any other in 0..names.size {
    ideal_label(names, other) == ideal_label(names, at) and comes_first(names, other, at)
  }
}

// A numbered exit never gives way. A named one does, to any that's earlier or numbered.
spec fn comes_first(names: [ExitName], first: Int, second: Int) -> Bool {
  names.get(second) is not some(:numbered)
    and (first < second or names.get(first) is some(:numbered))
}

internal spec fn are_distinct(labels: [ExitLabel]) -> Bool {
  every at, label in labels {
    every earlier in 0..at { labels[earlier].text != label.text }
  }
}

spec fn is_word(text: [u8]) -> Bool {
  text.size > 0 and every byte in text { byte is 'a'..='z' | 'A'..='Z' | '0'..='9' | '_' }
}
