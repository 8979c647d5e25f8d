// Writes a result as FFmpeg's arguments. What they have to say is in argument_items.stet.

import ./argument_items {
  count_kind, file_items, files_items, input_items, is_written_as, items_are_right, last_items,
  option_items, stream_items, text_items, written,
}
import ./built { Built, FileMapping }
import ./command_options { CommandOption }
import ./labels { letter }
import ./placement { positions_in_files }

// With a path, FFmpeg is told to read the text from there.
internal fn write_arguments(built: Built, text_path: Str?) -> List<Text> {
  claim is_written_as(built, result, text_path) by { items_are_right(built, text_path) }

  var arguments = List<Text>()
  for at, input in built.inputs {
    invariant arguments == written(input_items(built, at))

    if built.input_options.get(at) is some(options) { add_options(edit arguments, options) }
    arguments.append(["-i", input.name])
  }

  if not built.text.is_empty() {
    match text_path {
      some(path) => arguments.append(["-/filter_complex", path])
      none => arguments.append(["-filter_complex", built.text])
    }
  }

  spec before_files = input_items(built, built.inputs.size) + text_items(built, text_path)
  for done, file in built.files {
    invariant arguments == written(before_files + files_items(built.files[..done]))

    add_file(edit arguments, file)
  }

  in_files = positions_in_files(built)
  for at, output in built.outputs {
    invariant arguments == written(before_files + files_items(built.files) + last_items(built, at))

    if not in_files.has(at) { arguments.append(["-map", output.selector]) }
  }

  arguments
}

// FFmpeg keeps the last setting that applies to a stream, so the file's own options come first.
fn add_file(edit arguments: List<Text>, file: FileMapping) {
  claim arguments == old arguments + written(file_items(file))

  add_options(edit arguments, file.options)

  var pictures: Size = 0, sounds: Size = 0
  for done, stream in file.outputs {
    invariant pictures == count_kind(file.outputs[..done], :video)
    invariant sounds == count_kind(file.outputs[..done], :audio)
    invariant arguments
      == old arguments
        + written(option_items(file.options, none) + stream_items(file.outputs[..done]))

    kind = stream.mapping.kind
    number = if kind == :video { pictures } else { sounds }
    arguments.append(["-map", stream.mapping.selector])
    add_options(edit arguments, stream.options, "{letter(kind)}:{number}")
    if kind == :video { pictures += 1 } else { sounds += 1 }
  }

  arguments.push(file.name)
}

// If the options are for one of a file's streams, `target` says which, as in v:0.
fn add_options(edit arguments: List<Text>, options: [CommandOption], target: Str? = none) {
  claim arguments == old arguments + written(option_items(options, target))

  for option in options {
    arguments.push(flag(option.key, target))
    if option.value is some(value) { arguments.push(value) }
  }
}

// Metadata can be for a chapter or a program too, so FFmpeg needs an s to say that it's a stream's.
fn flag(key: Str, target: Str?) -> Text {
  specifier = target else return "-{key}"
  if key is "metadata" | "map_metadata" { "-{key}:s:{specifier}" } else { "-{key}:{specifier}" }
}
