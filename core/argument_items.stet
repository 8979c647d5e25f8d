// What a result's arguments have to say, as a list of options and files, for claims to use. It
// shares no rule with the code that writes them, so that one slip can't change both.

import ./built { Built, FileMapping, FileOutput }
import ./command_options { CommandOption }
import ./command_reading { Item, Target, read_arguments, read_target, size_to_colon }
import ./filter { Kind }
import ./output_files { is_valid_file_name }
import ./placement {
  belongs_to_file, lists_files_streams, outputs_in_files, streams_match_outputs, streams_of,
}

part proofs/argument_items

// What both forms of the arguments guarantee. The path is where the text is saved, if it is.
internal spec fn is_written_as(built: Built, arguments: [List<u8>], path: List<u8>?) -> Bool {
  items = items_of(built, path)

  // No name or value is taken for anything else, so none can add an option, a file or a stream.
  reads_back = every bare_keys: List<List<u8>> {
    if has_valid_names(built) and has_right_values(items, bare_keys) {
      read_arguments(arguments, bare_keys) == items
    }
  }

  // Each output has one -map, however the caller has edited those that belong to no file.
  maps_once = not lists_files_streams(built) or maps_each_output_once(built, path)

  arguments == written(items) and reads_back and maps_once
}

internal spec fn maps_each_output_once(built: Built, path: List<u8>?) -> Bool {
  every selector: List<u8> {
    count_maps(items_of(built, path), selector)
      == built.outputs.count(output => output.selector == selector)
  }
}

// This is true of whatever `build` returns, but a caller can write a result of its own.
internal spec fn has_valid_names(built: Built) -> Bool {
  every file in built.files { is_valid_file_name(file.name) }
}

// The options that have a value are just those that FFmpeg expects one for.
spec fn has_right_values(items: [Item], bare_keys: [List<u8>]) -> Bool {
  every item in items {
    item is not :option(key, _, value) or bare_keys.has(key) == (value is none)
  }
}

spec fn count_maps(items: [Item], selector: [u8]) -> Int {
  items.count(item => item is :option(key, _, value) and key == "map" and value == selector)
}

// What the arguments have to say, in order.
spec fn items_of(built: Built, path: List<u8>?) -> List<Item> {
  input_items(built, built.inputs.size)
    + text_items(built, path)
    + files_items(built.files)
    + last_items(built, built.outputs.size)
}

// After a slash, FFmpeg takes the option's value from the file that's named.
internal spec fn text_items(built: Built, path: List<u8>?) -> List<Item> {
  if built.text.is_empty() { return [] }
  saved_at = path else return [:option("filter_complex", none, built.text.bytes)]
  [:option("/filter_complex", none, saved_at)]
}

internal spec fn files_items(files: [FileMapping]) -> List<Item> {
  files.flat_map(file => file_items(file))
}

// FFmpeg numbers its files by counting each -i, so even one that nothing reads has to be there.
internal spec fn input_items(built: Built, count: Int) -> List<Item> {
  input = built.inputs.get(count - 1) else return []
  input_items(built, count - 1)
    + option_items(options_of(built, count - 1), none)
    + [:option("i", none, input.name.bytes)]
}

internal spec fn options_of(built: Built, input: Int) -> List<CommandOption> {
  built.input_options.get(input) else []
}

internal spec fn file_items(file: FileMapping) -> List<Item> {
  option_items(file.options, none) + stream_items(file.outputs) + [:file(file.name.bytes)]
}

internal spec fn stream_items(streams: [FileOutput]) -> List<Item> {
  last = streams.last() else return []
  stream_items(streams[..streams.size - 1])
    + [:option("map", none, last.mapping.selector.bytes)]
    + option_items(last.options, target_name(streams, streams.size - 1))
}

internal spec fn count_kind(streams: [FileOutput], kind: Kind) -> Int {
  streams.count(stream => stream.mapping.kind == kind)
}

// How a specifier names one of a file's streams, as in v:0.
spec fn target_name(streams: [FileOutput], at: Int) -> List<u8> {
  stream = streams.get(at) else return []
  kind = stream.mapping.kind
  (if kind == :video { "v:" } else { "a:" }) + signed_decimal(count_kind(streams[..at], kind))
}

// The -maps of those among the first `count` outputs that belong to no file.
internal spec fn last_items(built: Built, count: Int) -> List<Item> {
  output = built.outputs.get(count - 1) else return []
  if belongs_to_file(built, count - 1) { return last_items(built, count - 1) }
  last_items(built, count - 1) + [:option("map", none, output.selector.bytes)]
}

internal spec fn option_items(options: [CommandOption], target: List<u8>?) -> List<Item> {
  options.map(option => option_item(option, target))
}

spec fn option_item(option: CommandOption, target: List<u8>?) -> Item {
  specifier: List<u8>? = if target is some(name) {
    if option.key == "metadata" or option.key == "map_metadata" { "s:" + name } else { name }
  } else {
    none
  }

  :option(option.key.bytes, specifier, if option.value is some(value) { value.bytes } else { none })
}

internal spec fn written(items: [Item]) -> List<List<u8>> {
  items.flat_map(item => written_item(item))
}

spec fn written_item(item: Item) -> List<List<u8>> {
  match item {
    :file(name) => [name]
    :option(key, specifier, value) => {
      flag = if specifier is some(target) { "-" + key + ":" + target } else { "-" + key }
      if value is some(text) { [flag, text] } else { [flag] }
    }
  }
}
