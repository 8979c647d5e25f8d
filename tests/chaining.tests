import filtergraph { Filter, Graph }

test "straight runs are joined, even if they were declared in turns" {
  var graph = Graph()
  clip = graph.add_input("clip.mp4")
  flipped = graph.apply(Filter.video("hflip"), [clip.video()])
  low = graph.apply(Filter.audio("lowpass"), [clip.audio()])
  graph.add_output("picture", graph.apply(Filter.video("negate"), [flipped]))
  graph.add_output("sound", graph.apply(Filter.audio("loudnorm"), [low]))
  expect graph.build().text == "[0:v:0]hflip,negate[picture];[0:a:0]lowpass,loudnorm[sound]"
}

test "sources, splitters and sinks join chains too" {
  var graph = Graph()
  tone = graph.apply(Filter("sine", [], [:audio]), [])
  _ = graph.apply(Filter.audio("volumedetect"), [tone])
  graph.add_output("tone", tone)
  expect graph.build().text == "sine,asplit=outputs=2[a0][tone];[a0]volumedetect,anullsink"
}

test "a filter with two inputs starts a chain, so that they keep their order" {
  var graph = Graph()
  clip = graph.add_input("clip.mp4")
  logo = graph.add_input("logo.png")
  flipped = graph.apply(Filter.video("hflip"), [clip.video()])
  marked = graph.apply(Filter("overlay", [:video, :video], [:video]), [flipped, logo.video()])
  graph.add_output("picture", graph.apply(Filter.video("negate"), [marked]))
  expect graph.build().text == "[0:v:0]hflip[v0];[v0][1:v:0]overlay,negate[picture]"
}

test "a filter with two outputs ends a chain" {
  var graph = Graph()
  sound = graph.add_input("song.flac").audio()
  sides = graph.connect(Filter("channelsplit", [:audio], [:audio, :audio]), [sound])
  graph.add_output("left", graph.apply(Filter.audio("areverse"), [sides[0]]))
  graph.add_output("right", sides[1])
  expect graph.build().text == "[0:a:0]channelsplit[a0][right];[a0]areverse[left]"
}
