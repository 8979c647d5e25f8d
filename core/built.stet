// What a graph is built into: its text, and the mappings that tie it to files.

import ./command_options { CommandOption }
import ./filter { Kind }
import ./labels { letter }

pub data Built {
  // The argument for -filter_complex. It's empty if the graph has no filters.
  text: Text,
  // One for each call of `add_input`, in order, even if nothing reads that file.
  inputs: List<InputMapping>,
  // One for each call of `add_output` and each stream of an output file, in order.
  outputs: List<OutputMapping>,
  // Each input's options, in order. It's empty if no input has any, so that the result then equals
  // one that a caller wrote without it. A field in InputMapping would break a caller's pattern.
  input_options: List<List<CommandOption>> = [],
  // One for each call of `add_output_file`, in order.
  files: List<FileMapping> = [],
}

// The text refers to a file by its position, so pass the files to FFmpeg in this order. The tracks
// are the file's streams that are used, with pictures before sound, and each kind by its number.
pub data InputMapping { name: Text, tracks: List<Track> }

// The specifier is FFmpeg's name for the stream, such as 0:v:1.
pub data Track { kind: Kind, number: Size, specifier: Text }

// The selector is the argument for -map. It's a label such as [out0], or a specifier such as 0:a:0
// for a track that goes out unfiltered.
pub data OutputMapping { name: Text, kind: Kind, selector: Text }

pub data FileMapping { name: Text, options: List<CommandOption>, outputs: List<FileOutput> }

// One of a file's streams. Its position is among all of the graph's outputs.
pub data FileOutput { position: Size, mapping: OutputMapping, options: List<CommandOption> }

// Returns FFmpeg's arguments. The outputs that belong to no file are mapped last, so a file of the
// caller's own can follow them. They aren't quoted for a shell.
pub fn Built.arguments(self) -> List<Text> {
  // FFmpeg numbers its files by counting each -i, so even one that nothing reads has to be there.
  claim every at, input in @inputs { has_pair(result, 2 * at, "-i", input.name) }

  spec text_at = 2 * @inputs.size
  spec outputs_at = if @text.is_empty() { text_at } else { text_at + 2 }
  claim @text.is_empty() or has_pair(result, text_at, "-filter_complex", @text)
  claim every at, output in @outputs {
    has_pair(result, outputs_at + 2 * at, "-map", output.selector)
  }

  claim result.size == outputs_at + 2 * @outputs.size

  var arguments = List<Text>()
  for at, input in @inputs {
    if @input_options.get(at) is some(options) { add_options(edit arguments, options) }
    arguments.append(["-i", input.name])
  }

  if not @text.is_empty() { arguments.append(["-filter_complex", @text]) }

  var in_files = Set<Size>()
  for file in @files {
    add_file(edit arguments, file)
    for output in file.outputs { in_files.add(output.position) }
  }

  for at, output in @outputs {
    if not in_files.has(at) { arguments.append(["-map", output.selector]) }
  }

  arguments
}

// FFmpeg keeps the last setting that applies to a stream, so the file's own options come first.
fn add_file(edit arguments: List<Text>, file: FileMapping) {
  add_options(edit arguments, file.options)

  var pictures: Size = 0, sounds: Size = 0
  for output in file.outputs {
    kind = output.mapping.kind
    number = if kind == :video { pictures } else { sounds }
    arguments.append(["-map", output.mapping.selector])
    add_options(edit arguments, output.options, "{letter(kind)}:{number}")
    if kind == :video { pictures += 1 } else { sounds += 1 }
  }

  arguments.push(file.name)
}

// If the options are for one of a file's streams, `stream` says which, as in v:0.
fn add_options(edit arguments: List<Text>, options: [CommandOption], stream: Str? = none) {
  for option in options {
    arguments.push(flag(option.key, stream))
    if option.value is some(value) { arguments.push(value) }
  }
}

// Metadata can be for a chapter or a program too, so FFmpeg needs an s to say that it's a stream's.
fn flag(key: Str, stream: Str?) -> Text {
  specifier = stream else return "-{key}"
  if key == "metadata" { "-{key}:s:{specifier}" } else { "-{key}:{specifier}" }
}

spec fn has_pair(arguments: [Text], at: Int, flag: Str, value: Str) -> Bool {
  0 <= at < arguments.size - 1 and arguments[at] == flag and arguments[at + 1] == value
}
