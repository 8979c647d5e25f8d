// What a caller puts in an output file, and why a file may be refused.

import ./command_options { CommandOption }
import ./network { Stream }

// One stream of an output file, with the options that are for it alone.
pub data FileStream { stream: Stream, options: List<CommandOption> = [] }

pub type OutputFileError =
  | bad_name(Text)
  | duplicate_name(Text)
  | no_streams
  | unknown_stream
  | copied_from_filter(position: Size)

OutputFileError is Shown {
  fn text(self) -> Text {
    match self {
      :bad_name(name) =>
        "an output file's name can't be empty, have a NUL or start with -, so it can't be '{name}'"
      :duplicate_name(name) => "there's already an output file called '{name}'"
      :no_streams => "an output file needs at least one stream"
      :unknown_stream => "the stream belongs to another graph"
      :copied_from_filter(position) =>
        "the file's stream {position} comes from a filter, so its codec can't be copy"
    }
  }
}

// FFmpeg takes this name for standard output, and any other that starts with a dash for an option.
internal const standard_output = "-"

internal fn is_file_name(name: Str) -> Bool {
  claim result == is_valid_file_name(name)

  name == standard_output or not (name.is_empty() or name.has(0) or name.starts_with("-"))
}

// FFmpeg can only copy what's still encoded. Returns the position of the first stream that comes
// from a filter and would be copied.
internal fn find_filtered_copy(streams: [FileStream], file_options: [CommandOption]) -> Size? {
  claim (result is none) == every given in streams { not is_filtered_copy(given, file_options) }

  file_copies = asks_for_copy(file_options) else false
  prove every given in streams {
    is_copied(file_options, given.options) == (asks_for_copy(given.options) else file_copies)
  } by {
    later_codec_wins(file_options, given.options)
  }

  streams.find_where(given => {
    given.stream.source is :pad(_, _) and (asks_for_copy(given.options) else file_copies)
  })
}

// It's none if the options don't choose a codec.
fn asks_for_copy(options: [CommandOption]) -> Bool? {
  claim (result is none) == not options.any(option => is_codec(option))
  claim (result == true) == ends_in_copy(options)

  codec = try options.last_where(option => option.key is "c" | "codec")
  codec.value == "copy"
}

internal spec fn is_valid_file_name(name: [u8]) -> Bool {
  name.size > 0 and not name.has(0) and (name[0] != '-' or name.size == 1)
}

internal spec fn is_filtered_copy(given: FileStream, file_options: [CommandOption]) -> Bool {
  given.stream.source is :pad(_, _) and is_copied(file_options, given.options)
}

// FFmpeg goes through the file's options and then the stream's, and keeps the last codec.
internal spec fn is_copied(file_options: [CommandOption], stream_options: [CommandOption]) -> Bool {
  ends_in_copy(file_options + stream_options)
}

spec fn ends_in_copy(options: [CommandOption]) -> Bool {
  last = options.last() else return false
  if is_codec(last) { last.value == "copy" } else { ends_in_copy(options[..options.size - 1]) }
}

spec fn is_codec(option: CommandOption) -> Bool { option.key == "c" or option.key == "codec" }

proof fn later_codec_wins(earlier: [CommandOption], later: [CommandOption]) {
  claim ends_in_copy(earlier + later)
    == if later.any(option => is_codec(option)) {
      ends_in_copy(later)
    } else {
      ends_in_copy(earlier)
    }

  if later.size > 0 { later_codec_wins(earlier, later[..later.size - 1]) }
}
