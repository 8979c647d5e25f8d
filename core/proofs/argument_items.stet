// Shows that FFmpeg reads the arguments back as the items that they were written from, that a
// stream's option is for that stream alone, and that each output is mapped once.

part of argument_items

spec fn is_readable(item: Item) -> Bool {
  match item {
    :file(name) => is_valid_file_name(name)
    :option(key, _, _) => key.size > 0 and key[0] != '-' and not key.has(':')
  }
}

spec fn are_readable(items: [Item]) -> Bool {
  every item in items { is_readable(item) }
}

internal proof fn items_are_right(built: Built, path: List<u8>?) {
  claim is_written_as(built, written(items_of(built, path)), path)

  spec items = items_of(built, path)
  prove every bare_keys: List<List<u8>> {
    if has_valid_names(built) and has_right_values(items, bare_keys) {
      read_arguments(written(items), bare_keys) == items
    }
  } by {
    arguments_read_back(built, path, bare_keys)
  }

  if lists_files_streams(built) { outputs_are_mapped_once(built, path) }
}

proof fn arguments_read_back(built: Built, path: List<u8>?, bare_keys: [List<u8>]) {
  require has_valid_names(built), has_right_values(items_of(built, path), bare_keys)

  claim read_arguments(written(items_of(built, path)), bare_keys) == items_of(built, path)

  inputs_are_readable(built, built.inputs.size)
  files_are_readable(built.files)
  last_are_readable(built, built.outputs.size)
  items_read_back(items_of(built, path), bare_keys)
}

proof fn items_read_back(items: [Item], bare_keys: [List<u8>]) {
  require are_readable(items), has_right_values(items, bare_keys)

  claim read_arguments(written(items), bare_keys) == items

  if items.first() is some(first) {
    prove written(items) == written_item(first) + written(items[1..])
    items_read_back(items[1..], bare_keys)
    item_reads_back(first, written(items[1..]), items[1..], bare_keys)
  }
}

proof fn item_reads_back(item: Item, rest: [List<u8>], later: [Item], bare_keys: [List<u8>]) {
  require is_readable(item), has_right_values([item], bare_keys)
  require read_arguments(rest, bare_keys) == later

  claim read_arguments(written_item(item) + rest, bare_keys) == [item] + later

  if item is :option(key, specifier, _) {
    key_ends_at_colon(key, if specifier is some(target) { ":" + target } else { [] })
  }
}

proof fn key_ends_at_colon(key: [u8], rest: [u8]) {
  require not key.has(':'), rest.size == 0 or rest[0] == ':'

  claim size_to_colon(key + rest) == key.size

  if key.size > 0 { key_ends_at_colon(key[1..], rest) }
}

proof fn options_are_readable(options: [CommandOption], target: List<u8>?) {
  claim are_readable(option_items(options, target))
}

proof fn inputs_are_readable(built: Built, count: Int) {
  claim are_readable(input_items(built, count))

  if count > 0 { inputs_are_readable(built, count - 1) }
}

proof fn streams_are_readable(streams: [FileOutput]) {
  claim are_readable(stream_items(streams))

  if streams.last() is some(last) { streams_are_readable(streams[..streams.size - 1]) }
}

proof fn files_are_readable(files: [FileMapping]) {
  require every file in files { is_valid_file_name(file.name) }

  claim are_readable(files_items(files))

  if files.last() is some(last) {
    files_are_readable(files[..files.size - 1])
    options_are_readable(last.options, none)
    streams_are_readable(last.outputs)
  }
}

proof fn last_are_readable(built: Built, count: Int) {
  claim are_readable(last_items(built, count))

  if count > 0 { last_are_readable(built, count - 1) }
}

// FFmpeg gives a stream's option to that stream, and to no other in the file.
pub proof fn option_lands_on_its_stream(streams: [FileOutput], at: Int, option: CommandOption) {
  require 0 <= at < streams.size

  claim option_item(option, target_name(streams, at)) is :option(key, some(specifier), _)
    and every other, stream in streams {
      kind = stream.mapping.kind
      (read_target(key, specifier) == Target { kind, number: count_kind(streams[..other], kind) })
        == (other == at)
    }
}

// Each output is mapped once, either in its file or at the end.

spec fn maps_in(streams: [FileOutput], selector: [u8]) -> Int {
  streams.count(stream => stream.mapping.selector == selector)
}

internal proof fn outputs_are_mapped_once(built: Built, path: List<u8>?) {
  require lists_files_streams(built)

  claim maps_each_output_once(built, path)

  streams_match_outputs(built)
  prove every selector: List<u8> {
    count_maps(items_of(built, path), selector)
      == built.outputs.count(output => output.selector == selector)
  } by {
    inputs_map_nothing(built, built.inputs.size, selector)
    files_map_their_streams(built.files, selector)
    last_map_the_rest(built, built.outputs.size, selector)
  }
}

proof fn options_map_nothing(options: [CommandOption], target: List<u8>?, selector: [u8]) {
  claim count_maps(option_items(options, target), selector) == 0
}

proof fn inputs_map_nothing(built: Built, count: Int, selector: [u8]) {
  claim count_maps(input_items(built, count), selector) == 0

  if count > 0 { inputs_map_nothing(built, count - 1, selector) }
}

proof fn each_stream_is_mapped(streams: [FileOutput], selector: [u8]) {
  claim count_maps(stream_items(streams), selector) == maps_in(streams, selector)

  if streams.last() is some(last) {
    each_stream_is_mapped(streams[..streams.size - 1], selector)
    options_map_nothing(last.options, target_name(streams, streams.size - 1), selector)
  }
}

proof fn files_map_their_streams(files: [FileMapping], selector: [u8]) {
  claim count_maps(files_items(files), selector) == maps_in(streams_of(files), selector)

  if files.last() is some(last) {
    files_map_their_streams(files[..files.size - 1], selector)
    options_map_nothing(last.options, none, selector)
    each_stream_is_mapped(last.outputs, selector)
  }
}

proof fn last_map_the_rest(built: Built, count: Int, selector: [u8]) {
  require 0 <= count <= built.outputs.size

  claim outputs_in_files(built, count).count(output => output.selector == selector)
      + count_maps(last_items(built, count), selector)
    == built.outputs[..count].count(output => output.selector == selector)

  if count > 0 { last_map_the_rest(built, count - 1, selector) }
}
