// Short ways for a test to write options, a file's streams and the arguments that it expects.

import filtergraph { Built, CommandOption, FileStream, Stream }
import json { Json }

// Each setting is `key=value`, or a key alone.
pub fn options(settings: [Str]) -> List<CommandOption> {
  settings.map(setting => {
    (key, value) = setting.cut('=')
    if value is some(text) { CommandOption(key, :text(text)) } else { CommandOption(key) }
  })
}

pub fn to_file(stream: Stream, settings: [Str] = []) -> FileStream {
  FileStream { stream, options: options(settings) }
}

// The lines have a space between each two arguments, so no argument can have one.
pub fn expect_arguments(built: Built, lines: [Str]) {
  expect built.arguments() == lines.join(" ").split(' ').map(word => "{word}")
}

data SavedResult { built: Built }
SavedResult is Json

// Reads a result that a caller saved in a record of its own.
pub fn read_saved(text: Str) -> Built { json.decode<SavedResult>(text).built }
