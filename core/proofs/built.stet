// Shows that FFmpeg reads the arguments back as the items that they were written from, and that a
// stream's option is for that stream alone.

part of built

spec fn is_readable(item: Item) -> Bool {
  match item {
    :file(name) => is_valid_file_name(name)
    :option(key, _, _) => key.size > 0 and key[0] != '-' and not key.has(':')
  }
}

spec fn are_readable(items: [Item]) -> Bool {
  every item in items { is_readable(item) }
}

proof fn arguments_read_back(built: Built, bare_keys: [List<u8>]) {
  require built.has_valid_names(), has_right_values(built.items(), bare_keys)

  claim read_arguments(written(built.items()), bare_keys) == built.items()

  inputs_are_readable(built, built.inputs.size)
  files_are_readable(built.files)
  last_are_readable(built, built.outputs.size)
  items_read_back(built.items(), bare_keys)
}

proof fn items_read_back(items: [Item], bare_keys: [List<u8>]) {
  require are_readable(items), has_right_values(items, bare_keys)

  claim read_arguments(written(items), bare_keys) == items

  if items.first() is some(first) {
    prove written(items) == written_item(first) + written(items[1..])
    items_read_back(items[1..], bare_keys)
    item_reads_back(first, written(items[1..]), items[1..], bare_keys)
  }
}

proof fn item_reads_back(item: Item, rest: [List<u8>], later: [Item], bare_keys: [List<u8>]) {
  require is_readable(item), has_right_values([item], bare_keys)
  require read_arguments(rest, bare_keys) == later

  claim read_arguments(written_item(item) + rest, bare_keys) == [item] + later

  if item is :option(key, specifier, _) {
    key_ends_at_colon(key, if specifier is some(stream) { ":" + stream } else { [] })
  }
}

proof fn key_ends_at_colon(key: [u8], rest: [u8]) {
  require not key.has(':'), rest.size == 0 or rest[0] == ':'

  claim size_to_colon(key + rest) == key.size

  if key.size > 0 { key_ends_at_colon(key[1..], rest) }
}

proof fn options_are_readable(options: [CommandOption], stream: List<u8>?) {
  claim are_readable(option_items(options, stream))
}

proof fn inputs_are_readable(built: Built, count: Int) {
  claim are_readable(built.input_items(count))

  if count > 0 {
    inputs_are_readable(built, count - 1)
    options_are_readable(built.options_of(count - 1), none)
  }
}

proof fn streams_are_readable(outputs: [FileOutput]) {
  claim are_readable(stream_items(outputs))

  if outputs.last() is some(last) {
    streams_are_readable(outputs[..outputs.size - 1])
    options_are_readable(last.options, stream_name(outputs, outputs.size - 1))
  }
}

proof fn files_are_readable(files: [FileMapping]) {
  require every file in files { is_valid_file_name(file.name) }

  claim are_readable(files_items(files))

  if files.last() is some(last) {
    files_are_readable(files[..files.size - 1])
    options_are_readable(last.options, none)
    streams_are_readable(last.outputs)
  }
}

proof fn last_are_readable(built: Built, count: Int) {
  claim are_readable(built.last_items(count))

  if count > 0 { last_are_readable(built, count - 1) }
}

// FFmpeg gives a stream's option to that stream, and to no other in the file.
pub proof fn option_lands_on_its_stream(outputs: [FileOutput], at: Int, option: CommandOption) {
  require 0 <= at < outputs.size

  claim option_item(option, stream_name(outputs, at)) is :option(key, some(specifier), _)
    and every other, output in outputs {
      kind = output.mapping.kind
      (read_target(key, specifier) == Target { kind, number: count_kind(outputs[..other], kind) })
        == (other == at)
    }
}
