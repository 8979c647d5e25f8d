# Notes

## Open questions
- Should a caller be able to remove or change a file's own stream in a result's `outputs`? The ticket only names outputs that belong to no file, so such an edit gives the arguments that it always did: whatever is at the stream's `position` gets no last `-map`. That can drop another output, and README.md calls it unsafe.

## Rules that must always hold
1. Every internal label is produced once and consumed once, however often I use a stream, and even if I never use it.
2. A filter gets the streams that I connected to it, in the order that I declared, and a stream from another graph is never taken for a different one, even if a stranger makes up a name, an option or a filter. My input files and my outputs keep their order too.
3. A sound stream is never connected to a picture input, nor a picture stream to a sound input.
4. An option's value reaches its filter unchanged, whatever separators, quotes or spaces it has.
5. Nothing that I put in a name or a value can add a filter, an option or a connection.
6. Every command option lands on just the input, file or stream that I gave it to, with its value unchanged, and nothing in a name or a value can add an option, a file or a stream.
7. Each output file gets exactly my streams, in my order.
8. A stream that comes from a filter is never written with `copy` as its `c` or `codec`.
9. An output's label is spelled the same in the text, in its selector and in the arguments.
10. `add_output` accepts any name, and building never fails.
11. Each output has exactly one `-map`, in its own file or at the end, in both forms of the arguments, even after I remove, insert or reorder a result's outputs that belong to no file.
12. A finite float is written with no exponent, and reads back as the same number.

## Other rules
- The outputs that come from filters are numbered from 0, in order, whether or not their labels show it. One that belongs to a file, or has an empty name, is always labeled `outN`.
- Any other output from a filter is labeled by its name. ASCII letters, digits and `_` are kept, with their case, and each other code point becomes one `_`. The result reports the name as it was given.
- If an earlier one's name gives the same label, or it's an `outN` that's in use as above, it gets `_N` added, with the output's own number. Then it gets more `_`s for as long as that's another output's label, so a suffix never costs another output its name.
- The labels between filters are `vN` and `aN`, numbered together from 0. They skip a number if the label would be an output's.
- A file's track is split like any other stream if filters read it more than once. An unused track needs no sink.
- A track that's an output as it stands is mapped directly, and not through the graph, so FFmpeg can copy it.
- A filter whose outputs are all unused stays in the graph, with sinks, since it may be there to measure or log.
- A graph with no output still builds.
- A graph with no filters has an empty text, and its arguments leave out `-filter_complex` or `-/filter_complex`. A path for the text that's empty or has a NUL is refused even then.
- Each `add_input` is a new file and each `add_output` a new output, even if the name has been used.
- A filter's name has letters, digits and `_`, and may end in `@id`. An option's key may have `-` and `.` too, but not `/`, with which FFmpeg would read the value from a file.
- The name `sws_flags` is refused. It's no filter, and at the start of a graph FFmpeg reads what follows it without unescaping, so a value could add a filter.
- Every option has a key. Setting one again replaces its value, and keeps its place.
- A value with a NUL character is refused, since no escape can carry one.
- A flag is written as 1 or 0, and a duration as exact decimal seconds with no unit.
- A finite float has the fewest digits that identify it, with zeros filled in up to the point. The others are `NaN`, `Infinity` and `-Infinity`.
- A command option is written as `-key`, and then any value as one argument, spelled like a filter's and never escaped. Order and repeated keys are kept.
- A command option's key follows the rule for a filter's, and starts with a letter or a digit. These are refused, since they change connections: `i`, `map`, `vn`, `an`, `vf`, `af`, `filter`, `filter_script`, `lavfi`, `filter_complex` and `filter_complex_script`.
- An input's options go just before its `-i`. The same name with different options is a different file, when telling another graph's stream from mine. Options are compared as they're written, so their order counts, and the integer 10 is the same as the text `10`.
- When telling another graph's stream from mine, a filter is the same if its name, its options and the streams that it reads are. What was declared for its other outputs doesn't count, since that isn't passed to FFmpeg.
- Each stream of an output file is the graph's next output, and is named after its file. One stream may go to several files, or twice to one.
- The arguments are the inputs, the text if any, each output file in declared order, and last the `-map`s of outputs that belong to no file. A file is its options, then each stream's `-map` and options, then its name.
- A stream's key gets `:v:N` or `:a:N` added, where N counts that file's streams of that kind from 0. For `metadata` and `map_metadata` it's `:s:v:N` or `:s:a:N`.
- An output file is refused if it has no streams, or another graph's stream, or if its name is empty, has a NUL, starts with `-` or is exactly an earlier output file's. The name `-` alone is always allowed. The names of inputs and of other outputs don't count.
- An output file is refused if a stream from a filter would be copied: its last `c` or `codec`, or if it has neither then its file's last, has the value `copy`. One with no value still counts as the last. `vcodec` and `acodec` aren't checked.
