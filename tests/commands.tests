// Declares generated commands, reads their arguments back by FFmpeg's rules, and compares what each
// input, file and stream would receive with what was declared.

import filtergraph { CommandOption, FileStream, Filter, Graph, Kind, OutputFileError, Stream }
import random
import ./reader { ParsedFilter }
import ./tracer { Signal, Tracer, adapter_outputs, track_signal }

data Setting { key: Text, value: Text? }
data Mapped { signal: Signal, settings: List<Setting> = [] }
data File { name: Text, settings: List<Setting> = [], streams: List<Mapped> = [] }

// What's pending is whatever follows the last file, and would go to one that the caller appends.
data Command { inputs: List<File> = [], files: List<File> = [], pending: File = File { name: "" } }

// The prefix is what FFmpeg needs before a stream's specifier.
table Key      | takes_value: Bool | prefix: Str {
  c            | true              | ""
  codec        | true              | ""
  metadata     | true              | "s:"
  map_metadata | true              | "s:"
  b            | true              | ""
  shortest     | false             | ""
}

// Names and values are the same few words, and most would mean something in another place.
table Word    | spelling: Str {
  copy_codec  | "copy"
  plain_name  | "a.mp4"
  spaced_name | "b c.mp4"
  dash        | "-"
  input_flag  | "-i"
  map_flag    | "-map"
  stream_flag | "-c:v:0"
  label       | "[out0]"
  empty       | ""
  separators  | `it's a:b, \ `
  with_nul    | "a\0b"
}

type Choices = List<(Key, Word)> where it.size <= 3
type Picks = List<(u8, Choices)> where it.size <= 5

type Action =
  | add_input(Word, Choices)
  | apply(pick: u8, Kind)
  | add_output(Word, pick: u8)
  | add_file(Word, Choices, Picks)

// A graph, beside a plain record of what it was told.
type RecordedCommand {
  graph: Graph = Graph(),
  streams: List<(Stream, Signal)> = [],
  command: Command = Command {},
  output_names: List<Text> = [],
}

fn RecordedCommand.perform(edit self, action: Action) {
  match action {
    :add_input(name, choices) => {
      at = @command.inputs.size
      input = @graph.add_input(name.spelling, options_of(settings_of(choices)))
      @command.inputs.push(File { name: name.spelling, settings: settings_of(choices) })
      @streams.push((input.video(), Signal { source: "{at}:v:0", kind: :video }))
      @streams.push((input.audio(1), Signal { source: "{at}:a:1", kind: :audio }))
    }
    :apply(pick, kind) => {
      (stream, signal) = @picked(pick)
      name = "{kind.name}{@streams.size}"
      filtered = @graph.apply(Filter(name, [signal.kind], [kind]), [stream])
      @streams.push((filtered, Signal { source: name, kind }))
    }
    :add_output(name, pick) => {
      (stream, signal) = @picked(pick)
      @graph.add_output(name.spelling, stream)
      @command.pending.streams.push(Mapped { signal })
      @output_names.push(name.spelling)
    }
    :add_file(name, choices, picks) => @add_file(name.spelling, settings_of(choices), picks)
  }
}

fn RecordedCommand.picked(self, pick: u8) -> (Stream, Signal) {
  @streams[@streams.size - 1 - Int(pick) % @streams.size]
}

// A file that's refused isn't recorded, so the final check sees if it left anything behind.
fn RecordedCommand.add_file(edit self, name: Str, settings: List<Setting>, picks: Picks) {
  var file = File { name, settings }, streams = List<FileStream>()
  for (pick, choices) in picks {
    (stream, signal) = @picked(pick)
    file.streams.push(Mapped { signal, settings: settings_of(choices) })
    streams.push(FileStream { stream, options: options_of(settings_of(choices)) })
  }

  options = options_of(settings)
  @graph.add_output_file(name, streams, options) catch e {
    expect @refusal(file) == e
    return
  }

  expect @refusal(file) is none
  @command.files.push(file)
  for _ in picks { @output_names.push(name) }
}

fn RecordedCommand.refusal(self, file: File) -> OutputFileError? {
  if file.name != "-" {
    if file.name.get(0) is none | some('-') or file.name.has(0) { return :bad_name(file.name) }
    if @command.files.any(earlier => earlier.name == file.name) {
      return :duplicate_name(file.name)
    }
  }

  if file.streams.is_empty() { return :no_streams }
  for at, stream in file.streams {
    var codec: Text? = none
    for setting in file.settings + stream.settings {
      if setting.key == "c" or setting.key == "codec" { codec = setting.value }
    }

    if codec == "copy" and stream.signal.is_from_filter() { return :copied_from_filter(at) }
  }

  none
}

fn settings_of(choices: Choices) -> List<Setting> {
  var settings = List<Setting>()
  for (key, word) in choices {
    if word.spelling.has(0) {
      expect CommandOption(key.name, :text(word.spelling)) fails :nul_in_value(key.name)
    } else {
      settings.push(Setting {
        key: key.name,
        value: if key.takes_value { word.spelling } else { none },
      })
    }
  }

  settings
}

fn options_of(settings: [Setting]) -> List<CommandOption> {
  settings.map(setting => {
    value = setting.value else return CommandOption(setting.key)
    CommandOption(setting.key, :text(value))
  })
}

// Options pile up until a file's name, and then they're all that file's. `saved` has each text that
// the caller has saved, by its path.
fn read_command(arguments: [Text], saved: Map<Text, Text> = Map()) -> Command {
  var command = Command {}, tracer = Tracer<Signal>.new(track_signal), rest = arguments.reversed()
  while rest.pop() is some(argument) {
    if argument == "-" or not argument.starts_with("-") {
      command.files.push(command.take_pending(argument))
      continue
    }

    (key, specifier) = argument[1..].cut(':')
    if Key.from_name(key) is some(known) {
      setting = Setting { key, value: if known.takes_value { rest.pop() } else { none } }
      command.pending.set(setting, known.prefix, specifier)
      continue
    }

    value = rest.pop() else panic("{argument} needs a value")
    match argument {
      "-i" => command.inputs.push(command.take_pending(value))
      "-filter_complex" => tracer.follow(reader.parse(value), outputs_of)
      "-/filter_complex" => tracer.follow(reader.parse(saved[value]), outputs_of)
      "-map" => command.pending.streams.push(Mapped { signal: tracer.map(value) })
      else => panic("nobody declared {argument}")
    }
  }

  expect not tracer.has_open_labels()
  command
}

fn Command.take_pending(edit self, name: Str) -> File {
  File { ..replace(edit @pending, File { name: "" }), name }
}

// A stream's setting goes by its specifier alone, and not by which -map it follows.
fn File.set(edit self, setting: Setting, prefix: Str, specifier: Str?) {
  given = specifier else {
    // Any later, it would override a stream's own.
    expect @streams.is_empty()
    @settings.push(setting)
    return
  }

  var counts = Map<Kind, Int>(), matches = 0
  for edit stream in @streams {
    kind = stream.signal.kind
    if given == "{prefix}{kind.name[..1]}:{counts.get(kind) else 0}" {
      stream.settings.push(setting)
      matches += 1
    }

    counts.increment(kind)
  }

  expect matches == 1
}

// A filter is named after the kind that it writes, with a number of its own. Its output goes by
// that name.
fn outputs_of(filter: ParsedFilter, inputs: [Signal]) -> List<Signal> {
  for kind in Kind.all {
    if filter.name.starts_with(kind.name) { return [Signal { source: filter.name, kind }] }
  }

  adapter_outputs(filter, inputs)
}

fn expect_reads_back(actions: [Action]) {
  var recorded = RecordedCommand {}
  recorded.perform(:add_input(:plain_name, []))
  for action in actions { recorded.perform(action) }

  built = recorded.graph.build()
  expect read_command(built.arguments()) == recorded.command
  for word in Word.all {
    if word is :empty | :with_nul { continue }
    path = word.spelling
    saved = Map<Text, Text>.of_pairs([(path, built.text)])
    expect read_command(built.arguments_with_text_file(path), saved) == recorded.command
  }

  expect built.outputs.map(output => output.name) == recorded.output_names
  expect built.files.map(file => (file.name, file.outputs.size))
    == recorded.command.files.map(file => (file.name, file.streams.size))
  for file in built.files {
    for output in file.outputs {
      expect output.mapping == built.outputs[output.position] and output.mapping.name == file.name
    }
  }
}

test "the arguments describe the command that was declared" (actions: List<Action>) {
  expect_reads_back(actions)
}

test "so do those of a long command with many files" {
  var rng = random.new(each(0..10)), actions = List<Action>()
  for _ in 0..200 {
    var picks = List<(u8, Choices)>()
    for _ in 0..rng.below(6) { picks.push((u8(rng.below(8)), random_choices(edit rng))) }
    word = random_word(edit rng)
    actions.push(match rng.below(8) {
      0 => :add_input(word, random_choices(edit rng))
      1 | 2 => :apply(u8(rng.below(4)), Kind.all[rng.below(2)])
      3 => :add_output(word, u8(rng.below(4)))
      // A dash is the one name that can be used again and again.
      else =>
        :add_file(if rng.below(2) == 0 { :dash } else { word }, random_choices(edit rng), picks)
    })
  }

  expect_reads_back(actions)
}

fn random_word(edit rng: random.Rng) -> Word { Word.all[rng.below(Word.all.size)] }

fn random_choices(edit rng: random.Rng) -> Choices {
  var choices = List<(Key, Word)>()
  for _ in 0..rng.below(4) {
    choices.push((Key.all[rng.below(Key.all.size)], random_word(edit rng)))
  }

  choices
}
