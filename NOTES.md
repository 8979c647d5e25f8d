# Notes

## Open questions
- SPEC.md doesn't name the notation. This package writes FFmpeg's, which `-filter_complex` takes. No FFmpeg was at hand, so the notation's rules come from knowledge of its parser, and no text has been run through the real tool.

## Rules that must always hold
1. Every internal label is produced once and consumed once, however often I use a stream, and even if I never use it.
2. A filter gets the streams that I connected to it, in the order that I declared. My input files and my outputs keep their order too.
3. A sound stream is never connected to a picture input, nor a picture stream to a sound input.
4. An option's value reaches its filter unchanged, whatever separators, quotes or spaces it has.
5. Nothing that I put in a name or a value can add a filter, an option or a connection.
