// Gives a label to each link that leads into or out of a chain. Nothing that a caller wrote goes
// into a label, so labels need no escaping.

import ./chains { links_out }
import ./filter { Kind }
import ./network { StreamId }
import ./reading { Specifier, is_plain, read_specifier }
import ./wiring { Link, Step }

// An exit is numbered by its position among the graph's exits.
internal type Label =
  | track(input: Size, kind: Kind, track: Size)
  | exit(position: Size)
  | inner(kind: Kind, number: Size)

internal type Labels = Map<Link, Label>

// Inner labels are numbered in the order that they first appear.
internal fn label_links(entries: [Link], chains: [List<Step>], exits: [Link]) -> Labels {
  proved require every link in entries {
    every other in entries { link == other or link.stream != other.stream }
  }

  proved require every chain in chains { chain.size > 0 }
  proved require every link in exits { exits.count_of(link) == 1 and not entries.has(link) }

  claim is_labeling(result, entries, exits)
  claim every link: Link {
    if chains.sum(chain => links_out(chain).count_of(link)) > 0 { result.has(link) }
  }

  var labels = Labels()
  for done, link in entries {
    invariant is_labeling(labels, entries[..done], []) and numbers_below(labels, 0, 0)

    :track(input, track) = link.stream.source else panic("an entry comes from an input file")
    labels[link] = :track(input, link.stream.kind, track)
  }

  for position, link in exits {
    invariant is_labeling(labels, entries, exits[..position]) and numbers_below(labels, position, 0)

    labels[link] = :exit(position)
  }

  var inner_count: Size = 0
  for done, chain in chains {
    invariant is_labeling(labels, entries, exits) and numbers_below(labels, exits.size, inner_count)
    invariant every link: Link {
      if chains[..done].sum(earlier => links_out(earlier).count_of(link)) > 0 { labels.has(link) }
    }

    spec before = labels
    for pad, link in chain[chain.size - 1].outputs {
      invariant is_labeling(labels, entries, exits)
        and numbers_below(labels, exits.size, inner_count)
      invariant every other: Link {
        if before.has(other) or links_out(chain)[..pad].has(other) { labels.has(other) }
      }

      if labels.has(link) { continue }
      labels[link] = :inner(link.stream.kind, inner_count)
      inner_count += 1
    }
  }

  labels
}

// Returns the label as it appears in a graph, or after -map.
internal fn Label.notation(self) -> Text {
  claim result == "[" + @name() + "]"

  match self {
    :track(input, kind, track) => "[{track_specifier(input, kind, track)}]"
    :exit(position) => "[out{position}]"
    :inner(kind, number) => "[{letter(kind)}{number}]"
  }
}

// Returns FFmpeg's name for one of an input file's streams, such as 0:v:1.
internal fn track_specifier(input: Size, kind: Kind, track: Size) -> Text {
  claim read_specifier(result) == Specifier { input, kind, track } by {
    name_is_readable(:track(input, kind, track))
  }

  claim result == Label.track(input, kind, track).name()

  "{input}:{letter(kind)}:{track}"
}

internal table letter(kind: Kind) -> Str {
  :video => "v"
  :audio => "a"
}

// What stands between the label's brackets.
internal spec fn Label.name(self) -> [u8] {
  match self {
    :track(input, kind, track) =>
      signed_decimal(input) + ":" + letter(kind) + ":" + signed_decimal(track)
    :exit(position) => "out" + signed_decimal(position)
    :inner(kind, number) => letter(kind) + signed_decimal(number)
  }
}

// No two links share a label. Each entry has its own track's, and no other link has a track's.
internal spec fn is_labeling(labels: Labels, entries: [Link], exits: [Link]) -> Bool {
  (every link, label in labels {
    every other, its_label in labels { link == other or label != its_label }
  })
    and (every link in entries {
      labels.get(link) is some(label) and is_track(label, link.stream)
    })
    and (every link, label in labels { label is not :track(_, _, _) or entries.has(link) })
    and every position, link in exits {
      labels.get(link) is some(:exit(number)) and number == position
    }
}

internal spec fn is_track(label: Label, stream: StreamId) -> Bool {
  label is :track(input, kind, track)
    and stream.source == :track(input, track)
    and stream.kind == kind
}

spec fn numbers_below(labels: Labels, exit_count: Int, inner_count: Int) -> Bool {
  every _, label in labels {
    match label {
      :track(_, _, _) => true
      :exit(position) => position < exit_count
      :inner(_, number) => number < inner_count
    }
  }
}

// FFmpeg takes a label as it stands. It reads a track's as that track, and no other as any track.
internal proof fn name_is_readable(label: Label) {
  claim is_plain(label.name())
  claim read_specifier(label.name()) == match label {
    :track(input, kind, track) => some(Specifier { input, kind, track })
    :exit(_) | :inner(_, _) => none
  }
}

// Different labels are spelled differently.
internal proof fn names_differ(a: Label, b: Label) {
  claim (a.name() == b.name()) == (a == b)

  name_is_readable(a)
  name_is_readable(b)
}
