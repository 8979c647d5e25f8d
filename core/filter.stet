// The declaration of a filter, which says nothing yet about what it's connected to.

import ./options { Option, OptionError, Value, settings_of, settings_read_back }
import ./reading { ParsedFilter, ends_token, is_plain, plain_run_ends, read_filter }

// What a stream carries: pictures or sound.
pub type Kind = video | audio

// A filter can be connected any number of times, and each is a separate instance in the graph.
pub type Filter {
  pub readonly name: Text,
  pub readonly inputs: List<Kind>,
  pub readonly outputs: List<Kind>,
  options: List<Option>,
}
  // The name has nothing that FFmpeg would take for notation.
  claim is_plain(@name) and @name != "sws_flags"

  // No key is set twice, since FFmpeg would only keep one of its values.
  claim every at, option in @options {
    every earlier in 0..at { @options[earlier].key != option.key }
  }

// If a graph starts with this and an equals sign, FFmpeg takes what follows as flags for its
// scalers. It cuts those off at the first semicolon, even an escaped one, so the rest of an
// option's value would be read as more filters.
const scaler_directive = "sws_flags"

pub data BadFilterName { name: Text }

BadFilterName is Shown {
  fn text(self) -> Text {
    if @name == scaler_directive {
      return "{@name} is a directive of FFmpeg's, and not a filter"
    }

    "a filter's name has only letters, digits and _, as in 'scale' or 'scale@small', not '{@name}'"
  }
}

// Declares a filter with these inputs and outputs, in the order that FFmpeg numbers them.
pub fn Filter.new(name: Str, inputs: [Kind], outputs: [Kind]) -> Filter fails BadFilterName {
  claim succeeds == is_valid_name(name)
  claim if succeeds { result.is_bare(name, inputs, outputs) }

  if not is_name(name) or name == scaler_directive { fail BadFilterName { name } }
  Filter { name, inputs: copy inputs, outputs: copy outputs, options: [] }
}

// Declares a filter from one picture stream to another.
pub fn Filter.video(name: Str) -> Filter fails BadFilterName {
  claim succeeds == is_valid_name(name)
  claim if succeeds { result.is_bare(name, [:video], [:video]) }

  Filter(name, [:video], [:video])
}

// Declares a filter from one sound stream to another.
pub fn Filter.audio(name: Str) -> Filter fails BadFilterName {
  claim succeeds == is_valid_name(name)
  claim if succeeds { result.is_bare(name, [:audio], [:audio]) }

  Filter(name, [:audio], [:audio])
}

// Returns the filter with this option set. If it was set already, the new value takes its place.
pub fn Filter.option(take self, key: Str, value: Value) -> Filter fails OptionError {
  claim if succeeds and value is :text(text) {
    any held in result.options { held.key == key and held.value == text }
  }

  claim succeeds == (Option(key, value) returns _)

  // Only an option with exactly this key is replaced, and each option keeps its place.
  claim if succeeds { is_set(old @options, result.options, Option(key, value)) }
  claim if succeeds {
    identical(result, Filter { ..old self, options: result.options })
  }

  option = Option(key, value)
  match @options.find_where(earlier => earlier.key == key) {
    some(at) => @options[at] = option
    none => @options.push(option)
  }

  self
}

// The filter that copies a stream for several readers.
internal fn Filter.splitter(kind: Kind, count: Size) -> Filter {
  name = match kind {
    :video => "split"
    :audio => "asplit"
  }

  option = Option("outputs", :int(count)) catch _ { panic("a count is a valid option") }
  Filter { name, inputs: [kind], outputs: List.filled(count, kind), options: [option] }
}

// The filter that discards a stream.
internal fn Filter.sink(kind: Kind) -> Filter {
  name = match kind {
    :video => "nullsink"
    :audio => "anullsink"
  }

  Filter { name, inputs: [kind], outputs: [], options: [] }
}

// Returns the filter as it appears in a graph, without its labels.
internal fn Filter.notation(self) -> Text {
  claim result == @written()

  if @options.is_empty() { @name } else { "{@name}={options.write(@options)}" }
}

// After an @, a name can have an id, by which commands address the filter as it runs.
fn is_name(name: Str) -> Bool {
  (filter, id) = name.cut('@')
  is_word(filter) and (id is not some(word) or is_word(word))
}

fn is_word(text: Str) -> Bool {
  not text.is_empty() and text.bytes.all(byte => byte is 'a'..='z' | 'A'..='Z' | '0'..='9' | '_')
}

// Letters, digits and _, with at most one @, which isn't at either end.
spec fn is_valid_name(name: [u8]) -> Bool {
  name.size > 0 and name != "sws_flags" and every at, byte in name {
    byte is 'a'..='z' | 'A'..='Z' | '0'..='9' | '_'
      or (byte == '@' and 0 < at < name.size - 1 and not name[..at].has('@'))
  }
}

spec fn Filter.is_bare(self, name: Str, inputs: [Kind], outputs: [Kind]) -> Bool {
  @name == name and @inputs == inputs and @outputs == outputs and @options.is_empty()
}

spec fn is_set(before: [Option], after: [Option], option: Option) -> Bool {
  if before.all(earlier => earlier.key != option.key) { return after == before + [option] }
  after.size == before.size and every at, earlier in before {
    after[at] == if earlier.key == option.key { option } else { earlier }
  }
}

// What `notation` writes.
internal spec fn Filter.written(self) -> [u8] {
  claim not result.has(0)

  if @options.is_empty() { @name.bytes } else { @name.bytes + "=" + options.written(@options) }
}

// What FFmpeg has to make of it: this name, and these keys and values, in this order.
internal spec fn Filter.parsed(self) -> ParsedFilter {
  ParsedFilter { name: @name.bytes, settings: settings_of(@options) }
}

// FFmpeg reads a filter back exactly, and carries on from the label, comma or semicolon after it.
internal proof fn filter_reads_back(filter: Filter, rest: [u8]) {
  require ends_token(rest, :graph)

  claim read_filter(filter.written() + rest) is some(read)
    and read.filter == filter.parsed()
    and read.rest == rest

  if not filter.options.is_empty() {
    plain_run_ends(filter.name, "=" + options.written(filter.options) + rest)
    settings_read_back(filter.options, rest)
  }
}
