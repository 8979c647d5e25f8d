// What a program could write before there were command options and output files. A new field, case
// or failure in the wrong place would stop it from compiling, or change what it gets.

import filtergraph {
  Built, ConnectError, Graph, InputMapping, OptionError, OutputMapping, Track, Value,
}
import ./shorthand { read_saved }

fn remux() -> Built fails ConnectError {
  var graph = Graph()
  graph.add_output("sound", graph.add_input("clip.mp4").audio())
  graph.build()
}

test "a result can be written by hand, compared and changed" {
  track = Track { kind: :audio, number: 0, specifier: "0:a:0" }
  var built = Built {
    text: "",
    inputs: [InputMapping { name: "clip.mp4", tracks: [track] }],
    outputs: [OutputMapping { name: "sound", kind: :audio, selector: "0:a:0" }],
  }

  expect built == remux() and Set.of([built]).has(remux())
  built.outputs.push(OutputMapping { name: "subtitles", kind: :video, selector: "0:s:0" })
  expect built.arguments() == ["-i", "clip.mp4", "-map", "0:a:0", "-map", "0:s:0"]
}

test "a mapping can be taken apart" {
  built = remux()
  InputMapping { name: file, tracks } = built.inputs[0]
  OutputMapping { name, kind, selector } = built.outputs[0]
  expect (file, tracks.size, name, kind, selector) == ("clip.mp4", 1, "sound", :audio, "0:a:0")
}

test "a result that was saved can be read" {
  saved = """
    \{"built": \{
      "text": "",
      "inputs": [
        \{"name": "clip.mp4", "tracks": [\{"kind": "audio", "number": 0, "specifier": "0:a:0"}]}
      ],
      "outputs": [\{"name": "sound", "kind": "audio", "selector": "0:a:0"}]
    }}
    """

  expect read_saved(saved) == remux()
}

test "a match needs no more arms" (connect: ConnectError, option: OptionError, value: Value) {
  match connect {
    :wrong_input_count(_, _, _) | :wrong_kind(_, _, _) | :not_one_output(_) | :unknown_stream => {}
  }

  match option {
    :bad_key(_) | :nul_in_value(_) => {}
  }

  match value {
    :text(_) | :int(_) | :float(_) | :flag(_) | :duration(_) => {}
  }
}
