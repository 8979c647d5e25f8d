// What a graph is built into: its text, and the mappings that tie it to files.

import ./argument_items { is_written_as }
import ./arguments { write_arguments }
import ./command_options { CommandOption }
import ./filter { Kind }

pub data Built {
  // The argument for -filter_complex. It's empty if the graph has no filters.
  text: Text,
  // One for each call of `add_input`, in order, even if nothing reads that file.
  inputs: List<InputMapping>,
  // One for each call of `add_output` and each stream of an output file, in order. A caller may
  // remove, insert and reorder those that belong to no file.
  outputs: List<OutputMapping>,
  // Each input's options, in order. It's empty if no input has any, so that the result then equals
  // one that a caller wrote without it. A field in InputMapping would break a caller's pattern.
  input_options: List<List<CommandOption>> = [],
  // One for each call of `add_output_file`, in order.
  files: List<FileMapping> = [],
}

// The text refers to a file by its position, so pass the files to FFmpeg in this order. The tracks
// are the file's streams that are used, with pictures before sound, and each kind by its number.
pub data InputMapping { name: Text, tracks: List<Track> }

// The specifier is FFmpeg's name for the stream, such as 0:v:1.
pub data Track { kind: Kind, number: Size, specifier: Text }

// The selector is the argument for -map. It's a label such as [picture] or [out0], or a
// specifier such as 0:a:0 for a track that goes out unfiltered.
pub data OutputMapping { name: Text, kind: Kind, selector: Text }

pub data FileMapping { name: Text, options: List<CommandOption>, outputs: List<FileOutput> }

// One of a file's streams. Its position is among all of the graph's outputs, as they were built.
pub data FileOutput { position: Size, mapping: OutputMapping, options: List<CommandOption> }

pub data BadTextPath { path: Text }

BadTextPath is Shown {
  fn text(self) -> Text {
    "the path of the graph's text can't be empty or have a NUL, so it can't be '{@path}'"
  }
}

// Returns FFmpeg's arguments. The outputs that belong to no file are mapped last, so a file of the
// caller's own can follow them. They aren't quoted for a shell.
pub fn Built.arguments(self) -> List<Text> {
  claim is_written_as(self, result, none)

  write_arguments(self, none)
}

// The same as `arguments`, but FFmpeg 7 or later reads the text from this path, where the caller
// has to save it unchanged. Linux won't start a program with an argument of 131,072 bytes or more.
pub fn Built.arguments_with_text_file(self, path: Str) -> List<Text> fails BadTextPath {
  claim succeeds == (path.size > 0 and not path.has(0))
  claim if succeeds { is_written_as(self, result, path) }

  if path.is_empty() or path.has(0) { fail BadTextPath { path } }
  write_arguments(self, path)
}
