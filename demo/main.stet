// Prints an FFmpeg command that makes an upright video from a wide one: the clip sits on a blurred
// copy of itself, under a caption, with music mixed into its sound.
import filtergraph { Filter, Graph, Stream }
import shlex

// The picture is simply used twice. The package adds the splitter.
fn upright(edit graph: Graph, picture: Stream) -> Stream {
  scale = Filter.video("scale").option("w", :int(1080))
  blur = Filter.video("gblur").option("sigma", :float(24.5))
  overlay = Filter("overlay", [:video, :video], [:video]).option("y", :text("(H-h)/2"))

  stretched = graph.apply(scale.option("h", :int(1920)), [picture])
  background = graph.apply(blur, [stretched])
  foreground = graph.apply(scale.option("h", :int(-2)), [picture])
  graph.apply(overlay, [background, foreground])
}

fn captioned(edit graph: Graph, picture: Stream, caption: Str) -> Stream {
  // Without expansion=none, drawtext itself would give % and \ a meaning.
  drawtext = Filter.video("drawtext")
    .option("text", :text(caption))
    .option("expansion", :text("none"))
    .option("fontsize", :int(64))

  graph.apply(drawtext, [picture])
}

fn mixed(edit graph: Graph, voice: Stream, music: Stream) -> Stream {
  fade_in = Filter.audio("afade").option("duration", :duration(1500ms))
  mix = Filter("amix", [:audio, :audio], [:audio]).option("duration", :text("first"))

  faded = graph.apply(fade_in, [music])
  graph.apply(mix, [voice, faded])
}

fn main() {
  var graph = Graph()
  clip = graph.add_input("clip.mp4")
  music = graph.add_input("music.flac")

  framed = upright(edit graph, clip.video())
  picture = captioned(edit graph, framed, "Day 3: it's raining, again")
  sound = mixed(edit graph, clip.audio(), music.audio())
  graph.add_output("picture", picture)
  graph.add_output("sound", sound)

  // A shell is one more layer, with its own quoting. A program that starts FFmpeg needs none.
  arguments = graph.build().arguments().map(argument => shlex.quote(argument))
  Console.print("ffmpeg {arguments.join(" ")} upright.mp4")
}
