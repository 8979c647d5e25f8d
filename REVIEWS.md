# Reviews

## 2027-01-09, at f757843
**No bug found.** There was no FFmpeg to run, so what's said of FFmpeg below is from knowledge of it. What's said of the package was seen.

### What was tried
All of it went through callers that aren't committed.
- 40,000 generated commands, checked by a separate reader and model written from NOTES.md. They had reused and unused streams, filters with 0 to 3 pads on each side, values full of separators, refused files, and names that clash with each other, with `outN`, with `vN` and with suffixes. The connections, values, labels, tracks and arguments were all right.
- The same commands on the package as it was before labels had names (3b4e6b0). It refused the same calls, and the 14,247 with no named output outside a file got the same arguments.
- Output names such as `0:v:0`, `0`, `];x[`, a NUL, combining marks and emoji. The largest and smallest numbers and durations. README.md's two programs, from a project that added the package.
- Streams from a copy that went another way, and from an input that differs only in an empty value against none. They were refused.
- Seven shapes at 50,000, 100,000 and 200,000, such as one name repeated, `vN` names in reverse, and one filter with that many pads. The time grew about in step, and was at most 0.75 s.

### Gaps for the owner to decide
Each follows the rules as they're written, but could hurt a user. The worst is first.
1. **An output file's name can be a URL.** `add_output_file("tee:x.ts|y.ts", …)` is accepted and written as it stands, and FFmpeg would write two files. It would take `12:30.mp4` for a URL too. Rule 6 says that no name can add a file, and URLs were only settled for inputs. Are they wanted for outputs?
2. **Two output files can be one.** `b.mp4` and `./b.mp4` are both accepted, so one rendition would overwrite the other. So is an input's own name, and so are two files called `-` with no `f=null`, whose bytes would be mixed. Yet a second `/dev/null` is refused.
3. **A flag on an option that takes no value adds a file.** `CommandOption("shortest", :flag(false))` gives `-shortest 0 -map [out0] … b.mp4`. FFmpeg would turn the option on, and take `0` for an output file. It's settled that values are up to the caller, but `:flag` invites this mistake.
4. **Some keys don't stay on their stream.** `vcodec=copy` on a filter's stream gives `-vcodec:v:0 copy`. That it's unchecked is settled, but FFmpeg is also believed to ignore the `:v:0`, and to apply it to every picture in the file. `map_metadata` gives `-map_metadata:v:0`, where FFmpeg wants `:s:v:0`, as for `metadata`. And `attach` and `dec` are accepted, though they add a stream and a decoder.
5. **An input's name can hold a NUL.** `add_input("a.mp4\0-y")` puts it in the arguments, though a NUL is refused in a value and in an output file's name. A caller that passes C strings would open `a.mp4`, and one that joins the arguments with NULs would gain a `-y`.
6. **A made-up name gets past the check for another graph's stream.** A graph whose input is `RvuRUah3SYlILy3.mp4` accepts the picture of another graph's `holiday-in-rome.mp4`, and maps its own file. Finding that name took seconds. It only matters if the caller also mixes up its graphs.
7. **A name in another alphabet makes an unreadable label.** `видео` and `аудио` become `[_____]` and `[______1]`, as the ticket's rule says. For those users that's harder to read than `[out0]` and `[out1]` were.
