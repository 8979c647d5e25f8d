// In a project that adds the package, this doesn't compile.
test "inside the package, a result can be put in a string" {
  sound = OutputMapping { name: "sound", kind: :audio, selector: "0:a:0" }
  built = Built { text: "", inputs: [], outputs: [sound] }
  expect "{built}".contains(`[OutputMapping { name: "sound", kind: audio, selector: "0:a:0" }]`)
}
