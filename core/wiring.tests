import ./network { Input, file_fingerprint }

fn clip() -> Input {
  Input { index: 0, fingerprint: file_fingerprint("clip.mp4", []) }
}

fn Wiring.filters(self) -> List<Text> { @steps.map(step => step.filter.notation()) }

test "a stream with one reader goes straight to it" {
  flip = Node(Filter.video("hflip"), [clip().video()])
  wiring = wire([flip], outputs_of(flip.filter, 0))
  expect wiring.filters() == ["hflip"]
  expect wiring.steps[0].inputs == wiring.entries and wiring.steps[0].outputs == wiring.exits
}

test "a filter that reads one stream twice gets two branches of a splitter" {
  stack = Node(Filter("hstack", [:video, :video], [:video]), [clip().video(), clip().video()])
  wiring = wire([stack], outputs_of(stack.filter, 0))
  expect wiring.filters() == ["split=outputs=2", "hstack"]
  expect wiring.steps[0].inputs == wiring.entries
  expect wiring.steps[0].outputs == wiring.steps[1].inputs
}

test "an output is a reader too" {
  tone = Node(Filter("sine", [], [:audio]), [])
  sound = outputs_of(tone.filter, 0)[0]
  wiring = wire([tone], [sound, sound, sound])
  expect wiring.filters() == ["sine", "asplit=outputs=3"]
  expect wiring.steps[1].outputs == wiring.exits
}

test "each unused output gets a sink of its own kind" {
  meter = Node(Filter("ebur128", [:audio], [:video, :audio]), [clip().audio()])
  wiring = wire([meter], [])
  expect wiring.filters() == ["ebur128", "nullsink", "anullsink"]
  expect wiring.steps[0].outputs == wiring.steps[1].inputs + wiring.steps[2].inputs
}
