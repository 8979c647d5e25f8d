# Notes

## Open questions
- SPEC.md doesn't name the notation. This package writes FFmpeg's, which `-filter_complex` takes. No FFmpeg was at hand, so the notation's rules come from knowledge of its parser, and no text has been run through the real tool.
- "Each layer of escaping" is taken to mean the notation's own two: an option's value, and the graph around it. Should the package quote for a shell too? Today that's left to the caller.
- Should an input's name always mean a file? Today it's passed to `-i` unchecked, so URLs work, but FFmpeg would misread a file called `12:30.mp4`, and a name with a NUL can't be passed at all. The alternative is to write `file:` before it, and have another call for URLs.
- Should a graph whose text has no output be refused? Today one that only measures builds as `[0:a:0]volumedetect,anullsink`, which FFmpeg 7 is believed to reject. And with no `add_output` at all, the arguments have no `-map`, so FFmpeg chooses streams itself.
- Should filters that lead to no output be dropped? Today they stay, since they may measure or log. But so does an unused source with no end, as in `sine,anullsink`, which may keep FFmpeg working for nothing.
- Should the package know FFmpeg's filters? Today it trusts each declaration. An `hstack` that's declared with three inputs but no `inputs=3` builds, and only FFmpeg would refuse it. And setting `w`, then `width`, then `w` again writes `w=3:width=2`, where the last setting loses.

## Rules that must always hold
1. Every internal label is produced once and consumed once, however often I use a stream, and even if I never use it.
2. A filter gets the streams that I connected to it, in the order that I declared, and a stream from another graph is never taken for a different one. My input files and my outputs keep their order too.
3. A sound stream is never connected to a picture input, nor a picture stream to a sound input.
4. An option's value reaches its filter unchanged, whatever separators, quotes or spaces it has.
5. Nothing that I put in a name or a value can add a filter, an option or a connection.

## Other rules
- A file's track is split like any other stream if filters read it more than once. An unused track needs no sink.
- A track that's an output as it stands is mapped directly, and not through the graph, so FFmpeg can copy it.
- A filter whose outputs are all unused stays in the graph, with sinks, since it may be there to measure or log.
- A graph with no filters has an empty text, and its arguments leave out `-filter_complex`.
- Each `add_input` is a new file and each `add_output` a new output, even if the name has been used.
- A filter's name has letters, digits and `_`, and may end in `@id`. An option's key may have `-` and `.` too, but not `/`, with which FFmpeg would read the value from a file.
- The name `sws_flags` is refused. It's no filter, and at the start of a graph FFmpeg reads what follows it without unescaping, so a value could add a filter.
- Every option has a key. Setting one again replaces its value, and keeps its place.
- A value with a NUL character is refused, since no escape can carry one.
- A flag is written as 1 or 0, and a duration as exact decimal seconds with no unit.
