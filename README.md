# filtergraph

This Stet package writes the arguments of an FFmpeg command, including the dense text that `-filter_complex` takes. You declare your input files, connect filters to their streams, and say which streams go to which output files. You may use a stream as often as you like, or not at all. The package adds the splitters and sinks, joins straight runs of filters into chains, makes up the labels and escapes the options. It only writes text, and never runs FFmpeg.

Add it to your project with `stet add PATH/TO/THIS/FOLDER media/filtergraph`.

## A whole command
This program trims a talk and writes it at two sizes, which share one sound. Save it as src/main.stet, and start it with `stet run`.

```stet
import media/filtergraph { CommandOption, FileStream, Filter, Graph }

fn main() {
  scale = Filter.video("scale").option("w", :int(-2))

  var graph = Graph()
  talk = graph.add_input("talk.mp4", [CommandOption("ss", :duration(1.5s))])
  large = graph.apply(scale.option("h", :int(720)), [talk.video()])
  small = graph.apply(scale.option("h", :int(360)), [talk.video()])
  sound = graph.apply(Filter.audio("loudnorm"), [talk.audio()])

  streams = [
    FileStream { stream: large, options: [CommandOption("b", :text("3M"))] },
    FileStream { stream: sound, options: [CommandOption("c", :text("aac"))] },
  ]

  graph.add_output_file("720.mp4", streams, [CommandOption("movflags", :text("+faststart"))])
  graph.add_output_file("360.mp4", [FileStream { stream: small }, FileStream { stream: sound }])

  Console.print(graph.build().arguments().join(" "))
}
```

That prints these arguments, on one line:

```
-ss 1.5 -i talk.mp4
-filter_complex [0:v:0]split=outputs=2[v0][v1];[v0]scale=w=-2:h=720[out0];[v1]scale=w=-2:h=360[out2];[0:a:0]loudnorm,asplit=outputs=2[out1][out3]
-movflags +faststart -map [out0] -b:v:0 3M -map [out1] -c:a:0 aac 720.mp4
-map [out2] -map [out3] 360.mp4
```

The picture and the normalized sound are each used twice, so the package added a `split` and an `asplit`. `arguments()` returns a list, which you can pass to FFmpeg as it is. It isn't quoted for a shell, and demo/main.stet shows how to print a command that is.

To measure a stream and write nothing, send it to the file `-` with `f=null`. Any number of files can have that name.

```stet
measured = graph.apply(Filter.audio("volumedetect"), [talk.audio()])
graph.add_output_file("-", [FileStream { stream: measured }], [CommandOption("f", :text("null"))])
```

## A long text
Linux won't start a program with an argument of 131,072 bytes or more, and says "Argument list too long". A talk that's cut into some 800 pieces has a text that long, and `arguments()` passes the text as one argument at any size. For such a job, save the text yourself, unchanged, and give its path instead. This form needs FFmpeg 7 or later.

```stet
import io
import media/filtergraph { FileStream, Filter, Graph }

fn main() {
  var graph = Graph()
  talk = graph.add_input("talk.mp4")
  cut = graph.apply(Filter.video("trim").option("end", :int(3)), [talk.video()])
  graph.add_output_file("short.mp4", [FileStream { stream: cut }])

  built = graph.build()
  arguments = built.arguments_with_text_file("cuts.txt")
  io.save("cuts.txt", built.text)
  Console.print(arguments.join(" "))
}
```

The package writes no file, so it's your program that needs permission to write this one. In your package.stet, add the line `may edit cuts.txt` under `limits src/main.stet`. The program then prints:

```
-i talk.mp4 -/filter_complex cuts.txt -map [out0] short.mp4
```

The arguments are the same as from `arguments()`, except that `-filter_complex` and the text become `-/filter_complex` and the path, as it stands. If the graph has no filters, neither option appears. A path that's empty or has a NUL is always refused.

## Just the text and its mappings
If you write the rest of the command yourself, declare outputs that belong to no file, with `add_output`. The result has the text, and a selector for each output, which is what follows its `-map`.

```stet
import media/filtergraph { Filter, Graph }

fn main() {
  mirror = Filter.video("hflip")
  caption = Filter.video("drawtext").option("text", :text("Take 2: mirrored"))
  side_by_side = Filter("hstack", [:video, :video], [:video])

  var graph = Graph()
  clip = graph.add_input("clip.mp4")
  mirrored = graph.apply(mirror, [clip.video()])
  captioned = graph.apply(caption, [mirrored])
  graph.add_output("picture", graph.apply(side_by_side, [clip.video(), captioned]))
  graph.add_output("sound", clip.audio())

  built = graph.build()
  Console.print(built.text)
  for output in built.outputs { Console.print("{output.name}: -map {output.selector}") }
}
```

That prints:

```
[0:v:0]split=outputs=2[v0][v1];[v0]hflip,drawtext=text=Take 2\\: mirrored[v2];[v1][v2]hstack[picture]
picture: -map [picture]
sound: -map 0:a:0
```

You can put a result's text, names and selectors in a string, as this does. You can't do that with a whole result, its list of outputs or a `CommandOption`: `"{built}"` doesn't compile in your project.

### Labels
An output that comes from a filter is labeled by its name, in the text, its selector and its `-map`. ASCII letters, digits and `_` are kept as they are, and each other code point becomes one `_`.

| Output | Selector |
|-|-|
| `picture` | `[picture]` |
| `Main mix (fr)` | `[Main_mix__fr_]` |
| One with an empty name, or an output file's stream | `[out2]`, by its number among all the outputs that come from filters |
| A second one called `picture` | `[picture_3]`, with its number as a suffix |
| A track that goes out unfiltered | Its specifier, such as `0:a:0`. It stays out of the text, so that FFmpeg can copy it. |

No two links can share a label. So a name also gets the suffix if an earlier output that's labeled by name would get the same label, as with `a b` and `a-b`, or if its label would be an `outN` that's in use. The labels between filters skip an output's, such as `v0`. NOTES.md has the details. In a program, take a label from the output's `selector`, and don't work it out.

## Editing a result
It's safe to remove, insert or reorder the items of `built.outputs` that belong to no file. That changes just their own `-map`s, which come last, in the order listed.

Such an output can have the same name, kind and selector as a file's stream. If every file's stream is still at its `position`, as in an unedited result, the ones there are the files'. Otherwise the first ones that are alike are the files', and the rest are mapped last.

Any other edit is unsafe, so build a new graph instead. In particular:
- **Leave a file's streams alone,** both in `outputs` and in `files`. If one is missing from `outputs` or differs there, the files' streams go by `position` alone, and the wrong outputs may be mapped last.
- **An edit doesn't change the text.** FFmpeg needs each of its labels mapped exactly once, so don't remove or repeat an output such as `[picture]` unless you map it yourself. A track such as `0:a:1` can come and go freely.

## Calls

| Call | What it does |
|-|-|
| `Filter(name, inputs, outputs)` | Declares a filter, with `:video` or `:audio` for each input and output. Either list may be empty. |
| `Filter.video(name)`, `Filter.audio(name)` | Declares a filter with one input and one output of that kind. |
| `filter.option(key, value)` | Returns the filter with an option set, to a `:text`, `:int`, `:float`, `:flag` or `:duration`. Don't escape the value. Setting a key again replaces its value, and keeps its place. |
| `CommandOption(key, value)`, `CommandOption(key)` | Makes an option for an input, an output file or one of its streams. Leave out the `-`, and any `:v:0`. Keys that change connections, such as `map` and `vf`, are refused. |
| `graph.add_input(name, options)` | Declares the next input file. The options may be left out. Its streams are `input.video()` and `input.audio()`, or `input.audio(1)` for the second, and so on. |
| `graph.apply(filter, streams)` | Connects a filter that has one output, and returns that stream. |
| `graph.connect(filter, streams)` | Connects any filter, and returns a list of its outputs. |
| `graph.add_output(name, stream)` | Declares the next output, which belongs to no file. Any name is accepted. |
| `graph.add_output_file(name, streams, options)` | Declares the next output file. Each stream is a `FileStream { stream, options }`, and becomes the next output, named after the file. Both kinds of options may be left out. |
| `graph.build()` | Returns the graph's `text`, its `inputs` (each file's name and the tracks that are used), its `outputs` (each one's name, kind and `-map` selector) and its `files` (each one's name, options and own outputs). `input_options` has a list for each input, or is empty if none has any. |
| `built.arguments()` | Returns the arguments as a list: the inputs, the text, each output file, and last the `-map`s of outputs that belong to no file. After those, add a file of your own. |
| `built.arguments_with_text_file(path)` | Returns the same, with a path in place of the text. See "A long text". |

A call that's refused fails with a `BadFilterName`, an `OptionError`, a `CommandOptionError`, a `ConnectError`, an `OutputFileError` or a `BadTextPath`, and leaves the graph unchanged. Building never fails.

An option is refused if its value has a NUL, since no escape can carry one. An output file is refused if it has no streams or has another graph's, if its name is taken or could be misread, or if its `c` or `codec` would `copy` a stream that comes from a filter. NOTES.md has the exact rules for names, keys and copying.

## What's up to you
- **Declare each filter truthfully.** The package has no list of FFmpeg's filters. If an option sets the number of pads, as `inputs` does for `amix`, set it to match your declaration.
- **Whether a command option takes a value is up to you.** The package has no list of options. If you leave out a value that FFmpeg expects, it takes the next argument for one. If you give one that it doesn't expect, it takes that for a file or an option.
- **So is what an option means.** Give a stream only those that FFmpeg can set for one stream. A global option, such as `y`, applies to the whole command wherever you put it. Only `c` and `codec` are checked for `copy`, and not `vcodec` or `acodec`.
- **Don't leave an endless source unused.** Unused filters stay in the text, as in `sine,anullsink`, which may keep FFmpeg working for nothing.
- **Give the text an output.** One with none, such as `[0:a:0]volumedetect,anullsink`, builds, but FFmpeg 7 is believed to refuse it. And with no `-map` at all, FFmpeg chooses streams itself. To measure, use the file `-`, as above.
- **A filter may give its own meaning to the value that it receives.** For instance, `drawtext` expands `%` and `\` unless `expansion` is `none`.
- **Set an option by just one of its names.** The package doesn't know that `w` and `width` are one option, so it writes both, and FFmpeg keeps the one that's later in the text.
- **A file's name is passed as it stands, for an input or an output.** FFmpeg takes `12:30.mp4`, `concat:a|b` or `tee:a|b` for a URL, and `-` for standard input or output. Put `file:` before a path that you didn't choose, and see that an input's name has no NUL.
- **Give each output file a path of its own.** Names are compared as they're spelled, so `b.mp4` and `./b.mp4` are both accepted, and so is an input's name.
- **Use a stream with its own graph,** or with a copy that was made after the stream was. Any other graph refuses it, unless it has the same stream in the same position, made by the same filters from files with the same names and options.
- **The text and the arguments aren't quoted for a shell.** Pass them to FFmpeg directly, or quote each with `shlex.quote`, as the demo does.

## What's proved
In short, the text and the arguments say what you declared and nothing else, whatever your names and values hold. That's proved against a description of how FFmpeg reads them, which is in core/reading.stet and core/command_reading.stet. The last two sections say what the proofs leave out.

**The calls accept just what they should.**
- `add_input`, `add_output`, `add_output_file`, `connect` and `apply` add what they're given, and leave the rest of the graph alone. A call that's refused changes nothing.
- A graph accepts its own streams, however many calls later they're used.
- `connect` succeeds exactly when each of the filter's inputs gets one of the graph's streams, of the kind that you declared. So does `apply`, for a filter with one output.
- A filter's name, an option, an output file and a path for the text are each accepted exactly when the rules here and in NOTES.md allow it. For an option with a float or a duration, that's only tested.
- No index or lookup can fail.

**The text is the network that you declared.**
- Each use of a filter appears once, with its name and options, and gets the streams that you connected to it, in their order. Anything else is a splitter or a sink of the right size, so no name or value can add a filter, an option or a connection.
- Sound and pictures aren't mixed up: every filter, splitter and sink is connected to the kinds that it takes.
- Each label is produced once and consumed once, by a filter or by an output's selector. The text reads a track at most once, and only if you used it.
- An option's text reaches its filter as it was given, an integer in decimal, and a flag as 1 or 0. Setting an option replaces only the one with exactly that key, and each keeps its place.

**The mappings fit the text.**
- Inputs and outputs are listed in the order that you declared them, and each output's selector leads to its stream.
- Each input lists exactly the tracks that are used, and a track's specifier names its file, kind and number.
- An output from a filter has the label that "Labels" describes, and gets a suffix in just the cases that it gives. The label is the same in the text, the selector and the `-map`.

**The arguments are the command that you declared, in both forms.**
- They are every input, then the text or its path if there is any text, then each file with your streams in your order, and last the outputs that belong to no file.
- Each output has exactly one `-map`, and there are no others. That stays true after an edit, as long as `files` is unchanged and `outputs` still lists each file's streams. The last `-map`s then follow the rule in "Editing a result".
- A command option is written with its own input, file or stream, in order and with its value unchanged. The specifier on a stream's option, such as `:a:1`, names that stream and no other in the file.
- No name or value is read as an extra option, file or `-map`, as long as you give a value to just the options that take one.
- No two output files' names are spelled the same, except for `-`. In a file, a filter's stream never has `copy` as its last `c` or `codec`.

## Where the proofs stop
- Nothing has been run through FFmpeg itself. Both the proofs' description of it and the tests' readers were written from knowledge of its parser, so a mistake about FFmpeg could be in both.
- The proofs take your declarations as true, and say nothing of what FFmpeg does with a name or an option once it has read it. So an output called `tee:a|b` can still write two files, `b.mp4` and `./b.mp4` can be one file, and `vcodec` can still ask for a copy. See "What's up to you".
- They cover the calls that return. Four conditions that only a bug in the package could break are checked at run time, by a `panic`: an escaped text is still valid UTF-8, a splitter's count is a valid option, a stream's count of readers fits in a `Size`, and each link that enters the graph comes from a file. One counter is checked for overflow too.

## What's only tested
- **A graph tells another graph's stream from its own.** Wherever a rule above says that a call takes just the graph's streams, it relies on this check. The check compares SHA-256 hashes of how each stream is made, so to fool it with a name, an option or a filter would take a collision of SHA-256, which nobody is known to be able to find. It uses Stet's `sha256`, which is marked experimental, as no cryptographer has read it.
- **A finite float or a duration is spelled as a plain decimal,** with no exponent, and reads back as the same number. It's proved that the spelling then reaches the filter or the arguments.
- **The text is no longer than it needs to be.** Every straight run is joined, and there's no needless splitter or sink.
- **Smaller details are left to the tests.** They are the order of an input's tracks, how the labels between filters are numbered, how a suffix ends, and which error and message a refusal has.
- **Programs written before there were output files still compile.** One kind doesn't: a pattern that takes a whole `Built` apart now needs a `..`.
- **Large graphs are quick.** test/large.stet builds graphs of 200,000 filters, output files, streams in one file or outputs whose names clash, and edits a result of that size, in under a second each.

The tests also cover much of what's proved, by other means. They declare generated networks and commands, with options, reused filters and refused calls, read the text and the arguments back with readers of their own, and compare those with what was declared.
