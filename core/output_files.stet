// What a caller puts in an output file, and why a file may be refused.

import ./command_options { CommandOption }
import ./network { Stream }

// One stream of an output file, with the options that are for it alone.
pub data FileStream { stream: Stream, options: List<CommandOption> = [] }

pub type OutputFileError =
  | bad_name(Text)
  | duplicate_name(Text)
  | no_streams
  | unknown_stream
  | copied_from_filter(position: Size)

OutputFileError is Shown {
  fn text(self) -> Text {
    match self {
      :bad_name(name) =>
        "an output file's name can't be empty, have a NUL or start with -, so it can't be '{name}'"
      :duplicate_name(name) => "there's already an output file called '{name}'"
      :no_streams => "an output file needs at least one stream"
      :unknown_stream => "the stream belongs to another graph"
      :copied_from_filter(position) =>
        "the file's stream {position} comes from a filter, so its codec can't be copy"
    }
  }
}

// FFmpeg takes this name for standard output, and any other that starts with a dash for an option.
internal const standard_output = "-"

internal fn is_file_name(name: Str) -> Bool {
  name == standard_output or not (name.is_empty() or name.has(0) or name.starts_with("-"))
}

// FFmpeg can only copy what's still encoded. Returns the position of the first stream that comes
// from a filter and would be copied.
internal fn find_filtered_copy(streams: [FileStream], file_options: [CommandOption]) -> Size? {
  file_copies = asks_for_copy(file_options) else false
  streams.find_where(given => {
    given.stream.source is :pad(_, _) and (asks_for_copy(given.options) else file_copies)
  })
}

// It's none if the options don't choose a codec.
fn asks_for_copy(options: [CommandOption]) -> Bool? {
  codec = try options.last_where(option => option.key is "c" | "codec")
  codec.value == "copy"
}
