# Notes

## Rules that must always hold
1. Every internal label is produced once and consumed once, however often I use a stream, and even if I never use it.
2. A filter gets the streams that I connected to it, in the order that I declared, and a stream from another graph is never taken for a different one, even if a stranger makes up a name, an option or a filter. My input files and my outputs keep their order too.
3. A sound stream is never connected to a picture input, nor a picture stream to a sound input.
4. An option's value reaches its filter unchanged, whatever separators, quotes or spaces it has. A command option lands on just the input, file or stream that I gave it to, with its value unchanged.
5. Nothing that I put in a name or a value can add a filter, a connection, an option, a file or a stream.
6. The arguments are the inputs, the text if any, each output file in declared order with exactly my streams in my order, and last the outputs that belong to no file. In both forms, each output has exactly one `-map`, even after I remove, insert or reorder a result's outputs that belong to no file.
7. A stream that comes from a filter is never written with `copy` as its `c` or `codec`.
8. An output's label is spelled the same in the text, in its selector and in the arguments.
9. `add_output` accepts any name, and building never fails.
10. A finite float is written with no exponent, and reads back as the same number. It has the fewest digits that identify it, with zeros filled in up to the point, and −0.0 is `0`. The other floats are `NaN`, `Infinity` and `-Infinity`.

## Other rules
These are the ones that neither SPEC.md nor README.md gives.

### The text
- The outputs that come from filters are numbered from 0, in order, whether or not their labels show it.
- After its suffix `_N`, a label gets more `_`s for as long as it's another output's label, so a suffix never costs another output its name.
- The labels between filters are `vN` and `aN`, numbered together from 0. They skip a number if the label would be an output's.
- A file's track is split like any other stream if filters read it more than once. An unused track needs no sink.
- A graph with no filters has an empty text.

### Names and options
- Each `add_input` is a new file and each `add_output` a new output, even if the name has been used. The result reports a name as it was given.
- A filter's name has letters, digits and `_`, and may end in `@id`. The name `sws_flags` is refused. It's no filter, and at the start of a graph FFmpeg reads what follows it without unescaping, so a value could add a filter.
- Every option has a key, of letters, digits, `_`, `-` and `.`. It can't have `/`, with which FFmpeg would read the value from a file.
- A command option's key also starts with a letter or a digit. These are refused, since they change connections: `i`, `map`, `vn`, `an`, `vf`, `af`, `filter`, `filter_script`, `lavfi`, `filter_complex` and `filter_complex_script`.
- A duration is written as exact decimal seconds with no unit.
- When telling another graph's stream from mine, options are compared as they're written, so their order counts, and the integer 10 is the same as the text `10`. What was declared for a filter's other outputs doesn't count, since that isn't passed to FFmpeg.

### Command options and output files
- A command option is written as `-key`, and then any value as one argument, spelled like a filter's and never escaped. Repeated keys are kept.
- An input's options go just before its `-i`. An output file is its options, then each stream's `-map` and options, then its name.
- A stream's key gets `:v:N` or `:a:N` added, where N counts that file's streams of that kind from 0. For `metadata` and `map_metadata` it's `:s:v:N` or `:s:a:N`.
- One stream may go to several files, or twice to one.
- An output file's name is refused if it's empty, has a NUL, starts with `-` or is exactly an earlier output file's, except that `-` alone is always allowed. The names of outputs that belong to no file don't count.
- A stream counts as copied if its last `c` or `codec`, or if it has neither then its file's last, has the value `copy`. One with no value still counts as the last.
