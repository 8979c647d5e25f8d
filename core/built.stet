// What a graph is built into: its text, and the mappings that tie it to files.

import ./command_options { CommandOption }
import ./command_reading { Item, Target, read_arguments, read_target, size_to_colon }
import ./filter { Kind }
import ./labels { letter }
import ./output_files { is_valid_file_name }
import ./placement {
  belongs_to_file, lists_files_streams, outputs_in_files, positions_in_files, streams_match_outputs,
  streams_of,
}

part proofs/built

pub data Built {
  // The argument for -filter_complex. It's empty if the graph has no filters.
  text: Text,
  // One for each call of `add_input`, in order, even if nothing reads that file.
  inputs: List<InputMapping>,
  // One for each call of `add_output` and each stream of an output file, in order. A caller may
  // remove, insert and reorder those that belong to no file.
  outputs: List<OutputMapping>,
  // Each input's options, in order. It's empty if no input has any, so that the result then equals
  // one that a caller wrote without it. A field in InputMapping would break a caller's pattern.
  input_options: List<List<CommandOption>> = [],
  // One for each call of `add_output_file`, in order.
  files: List<FileMapping> = [],
}

// The text refers to a file by its position, so pass the files to FFmpeg in this order. The tracks
// are the file's streams that are used, with pictures before sound, and each kind by its number.
pub data InputMapping { name: Text, tracks: List<Track> }

// The specifier is FFmpeg's name for the stream, such as 0:v:1.
pub data Track { kind: Kind, number: Size, specifier: Text }

// The selector is the argument for -map. It's a label such as [picture] or [out0], or a
// specifier such as 0:a:0 for a track that goes out unfiltered.
pub data OutputMapping { name: Text, kind: Kind, selector: Text }

pub data FileMapping { name: Text, options: List<CommandOption>, outputs: List<FileOutput> }

// One of a file's streams. Its position is among all of the graph's outputs, as they were built.
pub data FileOutput { position: Size, mapping: OutputMapping, options: List<CommandOption> }

pub data BadTextPath { path: Text }

BadTextPath is Shown {
  fn text(self) -> Text {
    "the path of the graph's text can't be empty or have a NUL, so it can't be '{@path}'"
  }
}

// Returns FFmpeg's arguments. The outputs that belong to no file are mapped last, so a file of the
// caller's own can follow them. They aren't quoted for a shell.
pub fn Built.arguments(self) -> List<Text> {
  claim @is_written_as(result, none)

  @write_arguments(none)
}

// The same as `arguments`, but FFmpeg 7 or later reads the text from this path, where the caller
// has to save it unchanged. Linux won't start a program with an argument of 131,072 bytes or more.
pub fn Built.arguments_with_text_file(self, path: Str) -> List<Text> fails BadTextPath {
  claim succeeds == (path.size > 0 and not path.has(0))
  claim if succeeds { @is_written_as(result, path) }

  if path.is_empty() or path.has(0) { fail BadTextPath { path } }
  @write_arguments(path)
}

fn Built.write_arguments(self, text_path: Str?) -> List<Text> {
  claim @is_written_as(result, text_path) by { items_are_right(self, text_path) }

  var arguments = List<Text>()
  for at, input in @inputs {
    invariant arguments == written(@input_items(at))

    if @input_options.get(at) is some(options) { add_options(edit arguments, options) }
    arguments.append(["-i", input.name])
  }

  if not @text.is_empty() {
    match text_path {
      some(path) => arguments.append(["-/filter_complex", path])
      none => arguments.append(["-filter_complex", @text])
    }
  }

  spec before_files = @input_items(@inputs.size) + @text_items(text_path)
  for done, file in @files {
    invariant arguments == written(before_files + files_items(@files[..done]))

    add_file(edit arguments, file)
  }

  in_files = positions_in_files(self)
  for at, output in @outputs {
    invariant arguments == written(before_files + files_items(@files) + @last_items(at))

    if not in_files.has(at) { arguments.append(["-map", output.selector]) }
  }

  arguments
}

// FFmpeg keeps the last setting that applies to a stream, so the file's own options come first.
fn add_file(edit arguments: List<Text>, file: FileMapping) {
  claim arguments == old arguments + written(file_items(file))

  add_options(edit arguments, file.options)

  var pictures: Size = 0, sounds: Size = 0
  for done, output in file.outputs {
    invariant pictures == count_kind(file.outputs[..done], :video)
    invariant sounds == count_kind(file.outputs[..done], :audio)
    invariant arguments
      == old arguments
        + written(option_items(file.options, none) + stream_items(file.outputs[..done]))

    kind = output.mapping.kind
    number = if kind == :video { pictures } else { sounds }
    arguments.append(["-map", output.mapping.selector])
    add_options(edit arguments, output.options, "{letter(kind)}:{number}")
    if kind == :video { pictures += 1 } else { sounds += 1 }
  }

  arguments.push(file.name)
}

// If the options are for one of a file's streams, `stream` says which, as in v:0.
fn add_options(edit arguments: List<Text>, options: [CommandOption], stream: Str? = none) {
  claim arguments == old arguments + written(option_items(options, stream))

  for option in options {
    arguments.push(flag(option.key, stream))
    if option.value is some(value) { arguments.push(value) }
  }
}

// Metadata can be for a chapter or a program too, so FFmpeg needs an s to say that it's a stream's.
fn flag(key: Str, stream: Str?) -> Text {
  specifier = stream else return "-{key}"
  if key is "metadata" | "map_metadata" { "-{key}:s:{specifier}" } else { "-{key}:{specifier}" }
}

// What both forms of the arguments guarantee. The path is where the text is saved, if it is.
spec fn Built.is_written_as(self, arguments: [List<u8>], path: List<u8>?) -> Bool {
  items = @items(path)

  // No name or value is taken for anything else, so none can add an option, a file or a stream.
  reads_back = every bare_keys: List<List<u8>> {
    if @has_valid_names() and has_right_values(items, bare_keys) {
      read_arguments(arguments, bare_keys) == items
    }
  }

  // Each output has one -map, however the caller has edited those that belong to no file.
  maps_once = every selector: List<u8> {
    if lists_files_streams(self) {
      count_maps(items, selector) == @outputs.count(output => output.selector == selector)
    }
  }

  arguments == written(items) and reads_back and maps_once
}

// This is true of whatever `build` returns, but a caller can write a result of its own.
internal spec fn Built.has_valid_names(self) -> Bool {
  every file in @files { is_valid_file_name(file.name) }
}

// The options that have a value are just those that FFmpeg expects one for.
spec fn has_right_values(items: [Item], bare_keys: [List<u8>]) -> Bool {
  every item in items {
    item is not :option(key, _, value) or bare_keys.has(key) == (value is none)
  }
}

internal spec fn count_maps(items: [Item], selector: [u8]) -> Int {
  items.count(item => item is :option(key, _, value) and key == "map" and value == selector)
}

// What the arguments have to say, in order.
internal spec fn Built.items(self, path: List<u8>?) -> List<Item> {
  @input_items(@inputs.size) + @text_items(path) + files_items(@files) + @last_items(@outputs.size)
}

// After a slash, FFmpeg takes the option's value from the file that's named.
spec fn Built.text_items(self, path: List<u8>?) -> List<Item> {
  if @text.is_empty() { return [] }
  saved_at = path else return [:option("filter_complex", none, @text.bytes)]
  [:option("/filter_complex", none, saved_at)]
}

spec fn files_items(files: [FileMapping]) -> List<Item> { files.flat_map(file => file_items(file)) }

// FFmpeg numbers its files by counting each -i, so even one that nothing reads has to be there.
spec fn Built.input_items(self, count: Int) -> List<Item> {
  input = @inputs.get(count - 1) else return []
  @input_items(count - 1)
    + option_items(@options_of(count - 1), none)
    + [:option("i", none, input.name.bytes)]
}

internal spec fn Built.options_of(self, input: Int) -> List<CommandOption> {
  @input_options.get(input) else []
}

spec fn file_items(file: FileMapping) -> List<Item> {
  option_items(file.options, none) + stream_items(file.outputs) + [:file(file.name.bytes)]
}

spec fn stream_items(outputs: [FileOutput]) -> List<Item> {
  last = outputs.last() else return []
  stream_items(outputs[..outputs.size - 1])
    + [:option("map", none, last.mapping.selector.bytes)]
    + option_items(last.options, stream_name(outputs, outputs.size - 1))
}

spec fn count_kind(outputs: [FileOutput], kind: Kind) -> Int {
  outputs.count(output => output.mapping.kind == kind)
}

spec fn stream_name(outputs: [FileOutput], at: Int) -> List<u8> {
  output = outputs.get(at) else return []
  kind = output.mapping.kind
  (if kind == :video { "v:" } else { "a:" }) + signed_decimal(count_kind(outputs[..at], kind))
}

// The -maps of those among the first `count` outputs that belong to no file.
spec fn Built.last_items(self, count: Int) -> List<Item> {
  output = @outputs.get(count - 1) else return []
  if belongs_to_file(self, count - 1) { return @last_items(count - 1) }
  @last_items(count - 1) + [:option("map", none, output.selector.bytes)]
}

spec fn option_items(options: [CommandOption], stream: List<u8>?) -> List<Item> {
  options.map(option => option_item(option, stream))
}

spec fn option_item(option: CommandOption, stream: List<u8>?) -> Item {
  specifier: List<u8>? = if stream is some(name) {
    if option.key == "metadata" or option.key == "map_metadata" { "s:" + name } else { name }
  } else {
    none
  }

  :option(option.key.bytes, specifier, if option.value is some(value) { value.bytes } else { none })
}

spec fn written(items: [Item]) -> List<List<u8>> { items.flat_map(item => written_item(item)) }

spec fn written_item(item: Item) -> List<List<u8>> {
  match item {
    :file(name) => [name]
    :option(key, specifier, value) => {
      flag = if specifier is some(stream) { "-" + key + ":" + stream } else { "-" + key }
      if value is some(text) { [flag, text] } else { [flag] }
    }
  }
}
