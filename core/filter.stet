// The declaration of a filter, which says nothing yet about what it's connected to.

import ./options { Option, OptionError, Value }

// What a stream carries: pictures or sound.
pub type Kind = video | audio

// A filter can be connected any number of times, and each is a separate instance in the graph.
pub type Filter {
  pub readonly name: Text,
  pub readonly inputs: List<Kind>,
  pub readonly outputs: List<Kind>,
  options: List<Option>,
}
  // No key is set twice, since FFmpeg would only keep one of its values.
  claim every at, option in @options {
    every earlier in 0..at { @options[earlier].key != option.key }
  }

pub data BadFilterName { name: Text }

BadFilterName is Shown {
  fn text(self) -> Text {
    "a filter's name has only letters, digits and _, as in 'scale' or 'scale@small', not '{@name}'"
  }
}

// Declares a filter with these inputs and outputs, in the order that FFmpeg numbers them.
pub fn Filter.new(name: Str, inputs: [Kind], outputs: [Kind]) -> Filter fails BadFilterName {
  claim if succeeds {
    result.name == name and result.inputs == inputs and result.outputs == outputs
  }

  claim if succeeds { result.options.is_empty() }

  if not is_name(name) { fail BadFilterName { name } }
  Filter { name, inputs: copy inputs, outputs: copy outputs, options: [] }
}

// Declares a filter from one picture stream to another.
pub fn Filter.video(name: Str) -> Filter fails BadFilterName { Filter(name, [:video], [:video]) }

// Declares a filter from one sound stream to another.
pub fn Filter.audio(name: Str) -> Filter fails BadFilterName { Filter(name, [:audio], [:audio]) }

// Returns the filter with this option set. If it was set already, the new value takes its place.
pub fn Filter.option(take self, key: Str, value: Value) -> Filter fails OptionError {
  claim if succeeds and value is :text(text) {
    any held in result.options { held.key == key and held.value == text }
  }

  claim succeeds == (Option(key, value) returns _)

  // Only an option with exactly this key is replaced, and each option keeps its place.
  claim if succeeds { is_set(old @options, result.options, Option(key, value)) }
  claim if succeeds {
    identical(result, Filter { ..old self, options: result.options })
  }

  option = Option(key, value)
  match @options.find_where(earlier => earlier.key == key) {
    some(at) => @options[at] = option
    none => @options.push(option)
  }

  self
}

// The filter that copies a stream for several readers.
internal fn Filter.splitter(kind: Kind, count: Size) -> Filter {
  name = match kind {
    :video => "split"
    :audio => "asplit"
  }

  option = Option("outputs", :int(count)) catch _ { panic("a count is a valid option") }
  Filter { name, inputs: [kind], outputs: List.filled(count, kind), options: [option] }
}

// The filter that discards a stream.
internal fn Filter.sink(kind: Kind) -> Filter {
  name = match kind {
    :video => "nullsink"
    :audio => "anullsink"
  }

  Filter { name, inputs: [kind], outputs: [], options: [] }
}

// Returns the filter as it appears in a graph, without its labels.
internal fn Filter.notation(self) -> Text {
  if @options.is_empty() { @name } else { "{@name}={options.write(@options)}" }
}

// After an @, a name can have an id, by which commands address the filter as it runs.
fn is_name(name: Str) -> Bool {
  (filter, id) = name.cut('@')
  is_word(filter) and (id is not some(word) or is_word(word))
}

fn is_word(text: Str) -> Bool {
  not text.is_empty() and text.bytes.all(byte => byte is 'a'..='z' | 'A'..='Z' | '0'..='9' | '_')
}

spec fn is_set(before: [Option], after: [Option], option: Option) -> Bool {
  if before.all(earlier => earlier.key != option.key) { return after == before + [option] }
  after.size == before.size and every at, earlier in before {
    after[at] == if earlier.key == option.key { option } else { earlier }
  }
}
