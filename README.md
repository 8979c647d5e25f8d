# filtergraph

A Stet package that writes a network of media filters as the text that FFmpeg's `-filter_complex` takes. You declare filters and connect them, and may use a stream as often as you like, or not at all. The package adds the splitters and sinks, joins straight runs into chains, makes up the labels and escapes the options. It only writes text, and never runs FFmpeg.

Add it to your project with `stet add PATH/TO/THIS/FOLDER media/filtergraph`.

```stet
import media/filtergraph { Filter, Graph }

fn main() {
  mirror = Filter.video("hflip")
  caption = Filter.video("drawtext").option("text", :text("Take 2: mirrored"))
  side_by_side = Filter("hstack", [:video, :video], [:video])

  var graph = Graph()
  clip = graph.add_input("clip.mp4")
  mirrored = graph.apply(mirror, [clip.video()])
  captioned = graph.apply(caption, [mirrored])
  graph.add_output("picture", graph.apply(side_by_side, [clip.video(), captioned]))
  graph.add_output("sound", clip.audio())

  built = graph.build()
  Console.print(built.text)
  for output in built.outputs { Console.print("{output.name}: -map {output.selector}") }
}
```

That prints:

```
[0:v:0]split=outputs=2[v0][v1];[v0]hflip,drawtext=text=Take 2\\: mirrored[v2];[v1][v2]hstack[out0]
picture: -map [out0]
sound: -map 0:a:0
```

demo/main.stet is a longer example, which prints a whole command for a shell.

## Calls

| Call | What it does |
|-|-|
| `Filter(name, inputs, outputs)` | Declares a filter, with `:video` or `:audio` for each input and output. Either list may be empty. |
| `Filter.video(name)`, `Filter.audio(name)` | Declares a filter with one input and one output of that kind. |
| `filter.option(key, value)` | Returns the filter with an option set, to a `:text`, `:int`, `:float`, `:flag` or `:duration`. Don't escape the value. |
| `graph.add_input(name)` | Declares the next input file. Its streams are `input.video()` and `input.audio()`, or `input.audio(1)` for the second, and so on. |
| `graph.apply(filter, streams)` | Connects a filter that has one output, and returns that stream. |
| `graph.connect(filter, streams)` | Connects any filter, and returns a list of its outputs. |
| `graph.add_output(name, stream)` | Declares the next output. |
| `graph.build()` | Returns the graph's `text`, its `inputs` (each file's name and the tracks that are used) and its `outputs` (each one's name, kind and `-map` selector). |
| `built.arguments()` | Returns the `-i`, `-filter_complex` and `-map` arguments as a list. Add your codecs and the output file. To give a file its own options, or to write several, use the mappings. |

A call fails with a `BadFilterName`, an `OptionError` or a `ConnectError`, and then the graph is unchanged. Building never fails.

## What's up to you
- **Declare each filter truthfully.** The package has no list of FFmpeg's filters. If an option sets the number of pads, as `inputs` does for `amix`, set it to match your declaration.
- **A filter may give its own meaning to the value that it receives.** For instance, `drawtext` expands `%` and `\` unless `expansion` is `none`.
- **Set an option by just one of its names.** The package doesn't know that `w` and `width` are one option, so it writes both, and FFmpeg keeps the one that's later in the text.
- **An input's name is passed to `-i` as it stands.** FFmpeg takes `12:30.mp4` or `concat:a|b` for a URL, and `-` for standard input. Put `file:` before a path that you didn't choose.
- **Use a stream with its own graph,** or with a copy that was made after the stream was. Any other graph refuses it, unless it has the same stream in the same position, made by the same filters from files with the same names.
- **The text and the arguments aren't quoted for a shell.** Pass them to FFmpeg directly, or quote each with `shlex.quote`, as the demo does.

## What's proved
The proofs run from each call to the text and the mappings that `build` returns. What they say of the text goes by the definition of FFmpeg's reading in core/reading.stet.

- **Each call does just what it says.** `add_input`, `add_output`, `connect` and `apply` add their one thing, and leave the rest of the graph alone. A call that's refused changes nothing.
- **A graph accepts its own streams,** however many calls later they're used.
- **Sound and pictures aren't mixed up.** `connect` succeeds exactly when each of the filter's inputs gets one of the graph's streams of its declared kind, and so does `apply` for a filter with one output. In the text, every filter, splitter and sink is connected to the kinds that it takes.
- **Each label in the text is produced once and consumed once,** by a filter or by an output's selector. The text reads each track at most once, and only if you used it.
- **The text has your filters and connections, and no others.** Each use of a filter appears once, with its name and options, and gets the streams that you connected to it, in their order. Anything else is a splitter or a sink whose name and count suit its links. So no name or value can add a filter, an option or a connection.
- **The mappings fit the text.** Inputs and outputs are listed in the order that they were declared, and each output's selector leads to its stream. Each input lists exactly the tracks that are used, and a specifier names its track's file, kind and number. `arguments` has every input, then the text if there is any, and then every selector, in order.
- **Options survive.** A text that's set reaches its filter as it was given, an integer in decimal, and a flag as 1 or 0. Setting an option replaces only the one with exactly that key, and each keeps its place.
- **Just the valid names are accepted.** A filter's name is accepted exactly when it follows the rule in NOTES.md. An option with a text, an integer or a flag is accepted exactly when its key does, and its value has no NUL.
- **No index or lookup can fail.**

## Where the proofs stop
- Nothing has been run through FFmpeg itself. Both the definition and the tests' reader were written from knowledge of its parser, so a mistake about FFmpeg could be in both.
- They take your declarations as true. See "What's up to you".
- They cover the calls that return. Four conditions that only a bug in the package could break are checked at run time, by a `panic`: an escaped text is still valid UTF-8, a splitter's count is a valid option, a stream's count of readers fits in a `Size`, and each link that enters the graph comes from a file. One counter is checked for overflow too.

## What's only tested
- That another graph's stream is never taken for a different one. The check compares 64-bit hashes, so it catches mistakes, but someone could construct two streams that it confuses.
- How floats and durations are spelled, and that they're accepted. That their spelling then reaches the filter is proved.
- That the text is no longer than it needs to be: every straight run is joined, and there's no needless splitter or sink.
- The order of an input's tracks, how labels are numbered, and which error and message a refusal has.
- Size. test/large.stet builds graphs of 200,000 filters, in under a second each.

The tests also cover much of what's proved, by other means. They declare generated networks, with options, reused filters and refused calls, read the text back with a reader of their own, and compare it with what was declared.
