# Reviews

## 2027-01-09, at f757843
**No bug found.** There was no FFmpeg to run, so what's said of FFmpeg below is from knowledge of it. What's said of the package was seen.

### What was tried
All of it went through callers that aren't committed.
- 40,000 generated commands, checked by a separate reader and model written from NOTES.md. They had reused and unused streams, filters with 0 to 3 pads on each side, values full of separators, refused files, and names that clash with each other, with `outN`, with `vN` and with suffixes. The connections, values, labels, tracks and arguments were all right.
- The same commands on the package as it was before labels had names (3b4e6b0). It refused the same calls, and the 14,247 with no named output outside a file got the same arguments.
- Output names such as `0:v:0`, `0`, `];x[`, a NUL, combining marks and emoji. The largest and smallest numbers and durations. README.md's two programs, from a project that added the package.
- Streams from a copy that went another way, and from an input that differs only in an empty value against none. They were refused.
- Seven shapes at 50,000, 100,000 and 200,000, such as one name repeated, `vN` names in reverse, and one filter with that many pads. The time grew about in step, and was at most 0.75 s.

### Gaps for the owner to decide
Each follows the rules as they're written, but could hurt a user. The worst is first.
1. **An output file's name can be a URL.** `add_output_file("tee:x.ts|y.ts", …)` is accepted and written as it stands, and FFmpeg would write two files. It would take `12:30.mp4` for a URL too. Rule 6 says that no name can add a file, and URLs were only settled for inputs. Are they wanted for outputs?
2. **Two output files can be one.** `b.mp4` and `./b.mp4` are both accepted, so one rendition would overwrite the other. So is an input's own name, and so are two files called `-` with no `f=null`, whose bytes would be mixed. Yet a second `/dev/null` is refused.
3. **A flag on an option that takes no value adds a file.** `CommandOption("shortest", :flag(false))` gives `-shortest 0 -map [out0] … b.mp4`. FFmpeg would turn the option on, and take `0` for an output file. It's settled that values are up to the caller, but `:flag` invites this mistake.
4. **Some keys don't stay on their stream.** `vcodec=copy` on a filter's stream gives `-vcodec:v:0 copy`. That it's unchecked is settled, but FFmpeg is also believed to ignore the `:v:0`, and to apply it to every picture in the file. `map_metadata` gives `-map_metadata:v:0`, where FFmpeg wants `:s:v:0`, as for `metadata`. And `attach` and `dec` are accepted, though they add a stream and a decoder.
5. **An input's name can hold a NUL.** `add_input("a.mp4\0-y")` puts it in the arguments, though a NUL is refused in a value and in an output file's name. A caller that passes C strings would open `a.mp4`, and one that joins the arguments with NULs would gain a `-y`.
6. **A made-up name gets past the check for another graph's stream.** A graph whose input is `RvuRUah3SYlILy3.mp4` accepts the picture of another graph's `holiday-in-rome.mp4`, and maps its own file. Finding that name took seconds. It only matters if the caller also mixes up its graphs.
7. **A name in another alphabet makes an unreadable label.** `видео` and `аудио` become `[_____]` and `[______1]`, as the ticket's rule says. For those users that's harder to read than `[out0]` and `[out1]` were.

## 2027-01-09, at 94bca61
**No bug found.** This second review looked at what callers do around the package. Again there was no FFmpeg, so what's said of it is from knowledge, and the rest was seen.

### What was tried
All of it went through projects that added the package, and aren't committed.
- The tests in tests/, run from such a project. 60 pass once one line is left out (gap 3).
- Editing a result, saving one as JSON and reading it back, and giving an option a refused key through that JSON or its `key` field. Those keys were stopped.
- Calls nested in one another's arguments, carrying on after a refused option, and 200 tasks that each add to a copy of one graph.
- 5,000 generated commands, with extreme numbers and track numbers, built natively, as JavaScript and as WebAssembly. All three gave the same arguments.
- 324 odd names and values, quoted with `shlex.quote` and read back by sh and bash. All came back unchanged.
- Eight more shapes at 25,000, 50,000 and 100,000, such as stacked diamonds, taken suffixes and many refused calls. Seven took at most 0.4 s. Different options on one filter take quadratic time, 0.3 s for 25,000 and 12 s for 100,000, but no real filter has so many.

### Gaps for the owner to decide
These are in addition to the seven above. The worst is first.
1. **Editing a result's `outputs` can silently map the wrong streams, if it has an output file.** From `a.mp4`, declare the output `english` (sound 0), the file `b.mp4` (the picture) and the output `french` (sound 1). The arguments end in `b.mp4 -map 0:a:0 -map 0:a:1`. After `built.outputs.remove(0)` they end in `b.mp4 -map 0:v:0`, so the caller's own file gets the picture in place of the French sound. Inserting an output before a file's maps its `[out0]` twice. The fields are public, and tests/old_callers.tests changes a result, but README.md doesn't say which edits are safe. Should any be?
2. **A long edit gives arguments that Linux won't run.** Cut a talk into 808 pieces, each with `trim`, `setpts`, `atrim` and `asetpts`, and `concat` them. The text is 131,143 bytes, over Linux's 128 KiB for one argument, and starting a program with it fails with "Argument list too long". With 807 it starts. A tool that removes silences could get there. The caller can save `built.text` to a file and change the list by hand, but `arguments()` has no such form, and README.md doesn't mention the limit.
3. **A user can't print a result, though a test says that they can.** In a project that added the package, `"{built}"`, `"{built.outputs}"` and a `CommandOption` in a string are refused as `not-printable`. tests/old_callers.tests prints one on line 33, which only compiles inside the package, so those tests don't see just what a user does. No old program broke, since the first two were refused at 304bd12 too. Errors do print.
4. **A float can be spelled in a way that FFmpeg won't take for a time.** `CommandOption("ss", :float(0.1 + 0.2 - 0.3))` gives `-ss 5.551115123125783e-17`, and `trim`'s `start` gets the same. FFmpeg's times have no exponent. `NaN` and `Infinity` are accepted and written too. `:duration` avoids all this, but no rule says how a float is spelled.
5. **A file's option is accepted for one stream.** `t=5` on just the sound gives `-t:a:0 5`, and FFmpeg is believed to cut the whole file to five seconds. README.md leaves this to the caller. It's the earlier gap 4, with a likelier key.
6. **A filter with an id can be used twice.** Applying `volume@v` twice gives `volume@v,volume@v`, so a command that's sent to that id can't choose between them.
