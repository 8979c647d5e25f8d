// What a caller puts in an output file, and why a file may be refused.

import ./command_options { CommandOption }
import ./network { Stream }

// One stream of an output file, with the options that are for it alone.
pub data FileStream { stream: Stream, options: List<CommandOption> = [] }

pub type OutputFileError = bad_name(Text) | duplicate_name(Text) | no_streams | unknown_stream

OutputFileError is Shown {
  fn text(self) -> Text {
    match self {
      :bad_name(name) =>
        "an output file's name can't be empty, have a NUL or start with -, so it can't be '{name}'"
      :duplicate_name(name) => "there's already an output file called '{name}'"
      :no_streams => "an output file needs at least one stream"
      :unknown_stream => "the stream belongs to another graph"
    }
  }
}

// FFmpeg takes this name for standard output, and any other that starts with a dash for an option.
internal const standard_output = "-"

internal fn is_file_name(name: Str) -> Bool {
  name == standard_output or not (name.is_empty() or name.has(0) or name.starts_with("-"))
}
