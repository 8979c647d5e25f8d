// Writes a wired network as text.

import ./chains
import ./labels { Labels, label_links }
import ./wiring { Link, Wiring }

internal fn write(take wiring: Wiring) -> Text {
  proved require wiring.is_sound()
  proved require every link in wiring.exits { link.stream.source is :pad(_, _) }

  joined = chains.join(take wiring.steps)
  given = label_links(wiring.entries, joined, wiring.exits)
  var text = ""
  for at, chain in joined {
    if at > 0 { text.push(';') }
    add_labels(edit text, chain[0].inputs, given)
    text.add(chain.map(step => step.filter.notation()).join(","))
    add_labels(edit text, chain[chain.size - 1].outputs, given)
  }

  text
}

fn add_labels(edit text: Text, links: [Link], given: Labels) {
  for link in links { text.add(given[link].notation()) }
}
