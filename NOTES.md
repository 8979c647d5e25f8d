# Notes

## Open questions
- SPEC.md doesn't name the notation. This package writes FFmpeg's, which `-filter_complex` takes. No FFmpeg was at hand, so the notation's rules come from knowledge of its parser, and no text has been run through the real tool.
- "Each layer of escaping" is taken to mean the notation's own two: an option's value, and the graph around it. Should the package quote for a shell too? Today that's left to the caller.

## Rules that must always hold
1. Every internal label is produced once and consumed once, however often I use a stream, and even if I never use it.
2. A filter gets the streams that I connected to it, in the order that I declared, and a stream from another graph is never taken for a different one. My input files and my outputs keep their order too.
3. A sound stream is never connected to a picture input, nor a picture stream to a sound input.
4. An option's value reaches its filter unchanged, whatever separators, quotes or spaces it has.
5. Nothing that I put in a name or a value can add a filter, an option or a connection.

## Other rules
- A file's track is split like any other stream if filters read it more than once. An unused track needs no sink.
- A track that's an output as it stands is mapped directly, and not through the graph, so FFmpeg can copy it.
- A filter whose outputs are all unused stays in the graph, with sinks, since it may be there to measure or log.
- A graph with no filters has an empty text, and its arguments leave out `-filter_complex`.
- Each `add_input` is a new file and each `add_output` a new output, even if the name has been used.
- A filter's name has letters, digits and `_`, and may end in `@id`. An option's key may have `-` and `.` too, but not `/`, with which FFmpeg would read the value from a file.
- The name `sws_flags` is refused. It's no filter, and at the start of a graph FFmpeg reads what follows it without unescaping, so a value could add a filter.
- Every option has a key. Setting one again replaces its value, and keeps its place.
- A value with a NUL character is refused, since no escape can carry one.
- A flag is written as 1 or 0, and a duration as exact decimal seconds with no unit.
