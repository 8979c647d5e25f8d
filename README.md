# filtergraph

A Stet package that writes a network of media filters as the text that FFmpeg's `-filter_complex` takes. You declare filters and connect them, and may use a stream as often as you like, or not at all. The package adds the splitters and sinks, joins straight runs into chains, makes up the labels and escapes the options. It only writes text, and never runs FFmpeg.

Add it to your project with `stet add PATH/TO/THIS/FOLDER media/filtergraph`.

```stet
import media/filtergraph { Filter, Graph }

fn main() {
  mirror = Filter.video("hflip")
  caption = Filter.video("drawtext").option("text", :text("Take 2: mirrored"))
  side_by_side = Filter("hstack", [:video, :video], [:video])

  var graph = Graph()
  clip = graph.add_input("clip.mp4")
  mirrored = graph.apply(mirror, [clip.video()])
  captioned = graph.apply(caption, [mirrored])
  graph.add_output("picture", graph.apply(side_by_side, [clip.video(), captioned]))
  graph.add_output("sound", clip.audio())

  built = graph.build()
  Console.print(built.text)
  for output in built.outputs { Console.print("{output.name}: -map {output.selector}") }
}
```

That prints:

```
[0:v:0]split=outputs=2[v0][v1];[v0]hflip,drawtext=text=Take 2\\: mirrored[v2];[v1][v2]hstack[out0]
picture: -map [out0]
sound: -map 0:a:0
```

demo/main.stet is a longer example, which prints a whole command for a shell.

## Calls

| Call | What it does |
|-|-|
| `Filter(name, inputs, outputs)` | Declares a filter, with `:video` or `:audio` for each input and output. Either list may be empty. |
| `Filter.video(name)`, `Filter.audio(name)` | Declares a filter with one input and one output of that kind. |
| `filter.option(key, value)` | Returns the filter with an option set, to a `:text`, `:int`, `:float`, `:flag` or `:duration`. Don't escape the value. |
| `graph.add_input(name)` | Declares the next input file. Its streams are `input.video()` and `input.audio()`, or `input.audio(1)` for the second, and so on. |
| `graph.apply(filter, streams)` | Connects a filter that has one output, and returns that stream. |
| `graph.connect(filter, streams)` | Connects any filter, and returns a list of its outputs. |
| `graph.add_output(name, stream)` | Declares the next output. |
| `graph.build()` | Returns the graph's `text`, its `inputs` (each file's name and the tracks that are used) and its `outputs` (each one's name, kind and `-map` selector). |
| `built.arguments()` | Returns the `-i`, `-filter_complex` and `-map` arguments as a list. Add your codecs and the output file. To give a file its own options, or to write several, use the mappings. |

A call fails with a `BadFilterName`, an `OptionError` or a `ConnectError`, and then the graph is unchanged. Building never fails.

## What's up to you
- **Declare each filter truthfully.** The package has no list of FFmpeg's filters. If an option sets the number of pads, as `inputs` does for `amix`, set it to match your declaration.
- **A filter may give its own meaning to the value that it receives.** For instance, `drawtext` expands `%` and `\` unless `expansion` is `none`.
- **Use a stream only with its own graph,** or a copy of that. One from another graph is refused, unless this graph has a stream of that kind in the same position, and then it means that one.
- **The text and the arguments aren't quoted for a shell.** Pass them to FFmpeg directly, or quote each with `shlex.quote`, as the demo does.

## What's proved
- **Sound and pictures aren't mixed up.** `connect` succeeds exactly when each of the filter's inputs gets one of the graph's streams of its declared kind. The links on every filter, splitter and sink are of the kinds that it declares.
- **Each link is produced once and consumed once,** after the splitters and sinks are added.
- **Order is kept.** Each filter's links carry the streams that were connected to it, in their order. The input and output mappings list their names in the order that they were declared.
- **Joining chains** loses and repeats no filter, and only joins a sole output to the sole input that reads it.
- **Options survive.** A text that's set is held as it was given. Undoing FFmpeg's two layers of escaping gives back exactly the keys and values that a filter holds, and stops where its options end. That's by the definition of FFmpeg's reading in core/reading.stet.

## What's only tested
- Handing each stage's result to the next, turning links into labels and selectors, and putting the final text together. The tests read the text of generated networks back by FFmpeg's rules, and compare it with what was declared.
- Checking filters' names, leaving the other options alone when one is set, spelling numbers and durations, and listing an input's tracks.
- That a splitter's or a sink's name and count suit its links, and that every straight run is joined.
- Size. test/large.stet builds graphs of 200,000 filters, in under a second each.

Nothing has been run through FFmpeg itself. Both the definition and the tests' reader were written from knowledge of its parser.
