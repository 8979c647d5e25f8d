// Follows the labels through a graph's text by FFmpeg's rules, and checks that each is produced
// once and consumed once. It uses none of the package's code.

import filtergraph { Kind }
import ./reader { ParsedFilter }

// Each test chooses its own Content, which stands for what a link carries.
pub type Tracer<Content: Owned + Copy> {
  content_of_track: fn(Str) -> Content,
  seen: Set<Text>,
  // A label is open from when it's written until it's read.
  open: Map<Text, Content>,
}

// The function is given a track's specifier, such as 0:v:0.
pub fn Tracer.new(take content_of_track: fn(Str) -> Content) -> Tracer<Content> {
  Tracer { content_of_track, seen: Set(), open: Map() }
}

// Goes through the filters in order. `outputs_of` says what each one writes, given what it reads.
pub fn Tracer.follow(
  edit self,
  filters: [ParsedFilter],
  outputs_of: fn(ParsedFilter, [Content]) -> List<Content>,
) {
  var chained = List<Content>()
  for filter in filters {
    // Labeled links take a filter's first pads, and those from the chain take the rest.
    var inputs = List<Content>()
    for label in filter.input_labels { inputs.push(@read(label)) }
    outputs = outputs_of(filter, inputs + chained)
    for pad, label in filter.output_labels { @write(label, outputs[pad]) }
    chained = copy outputs[filter.output_labels.size..]
    expect filter.is_continued == not chained.is_empty()
  }
}

// Returns what a -map with this selector gets. A track can be mapped any number of times.
pub fn Tracer.map(edit self, selector: Str) -> Content {
  if selector.strip_prefix("[") is some(label) { return @read(label.trim_suffix("]")) }
  expect is_track(selector)
  @content_of_track(selector)
}

pub fn Tracer.has_open_labels(self) -> Bool { not @open.is_empty() }

fn Tracer.write(edit self, label: Str, take content: Content) {
  expect not @seen.has(label)
  @seen.add(label)
  @open[label] = content
}

fn Tracer.read(edit self, label: Str) -> Content {
  if is_track(label) { @write(label, @content_of_track(label)) }
  @open.swap_remove(label) else panic("{label} is read twice, or before it's written")
}

fn is_track(label: Str) -> Bool { label.has(':') }

// A Content for tests that know each link's kind. The source is a track's specifier, or the test's
// own name for a filter's output, which has no colon.
pub data Signal { source: Text, kind: Kind }

pub fn Signal.is_from_filter(self) -> Bool { not is_track(@source) }

pub fn track_signal(specifier: Str) -> Signal {
  Signal { source: specifier, kind: if specifier.contains(":v:") { :video } else { :audio } }
}

// Checks that the filter is a splitter or a sink of the right kind, and returns what it writes.
pub fn adapter_outputs(filter: ParsedFilter, inputs: [Signal]) -> List<Signal> {
  expect inputs.size == 1
  prefix = if inputs[0].kind == :audio { "a" } else { "" }
  if filter.name == "{prefix}nullsink" { return [] }
  expect filter.name == "{prefix}split" and filter.options[0].0 == "outputs"
  count = filter.options[0].1.to_int() else panic("a splitter has a count")
  expect count >= 2
  List.filled(count, inputs[0])
}
