// How FFmpeg reads its arguments, as a definition for claims to use. It shares no rule with the
// code that writes them.

import ./filter { Kind }
import ./reading { read_number }

// An option goes to the next -i or output file after it. A specifier, which follows a colon, limits
// it to some of that file's streams.
pub spec type Item = option(key: List<u8>, specifier: List<u8>?, value: List<u8>?) | file(List<u8>)

// One of an output file's streams, which is numbered among the file's -maps of that kind.
pub spec data Target { kind: Kind, number: Int }

// FFmpeg knows which keys take no value, and those are `bare_keys`. After any other, the next
// argument is the value, whatever it looks like. It's none for a form that this package never
// writes, such as `--`.
pub spec fn read_arguments(arguments: [List<u8>], bare_keys: [List<u8>]) -> List<Item>? {
  decreases arguments.size

  first = arguments.first() else return []
  if first.size == 0 or first.starts_with("--") { return none }
  if first[0] != '-' or first.size == 1 {
    return [Item.file(first)] + try read_arguments(arguments[1..], bare_keys)
  }

  end = 1 + size_to_colon(first[1..])
  key = first[1..end]
  specifier: List<u8>? = if end < first.size { first[end + 1..] } else { none }
  if bare_keys.has(key) {
    return [Item.option(key, specifier, none)] + try read_arguments(arguments[1..], bare_keys)
  }

  value = try arguments.get(1)
  [Item.option(key, specifier, value)] + try read_arguments(arguments[2..], bare_keys)
}

pub spec fn size_to_colon(text: [u8]) -> Int {
  claim 0 <= result <= text.size

  if text.size > 0 and text[0] != ':' { 1 + size_to_colon(text[1..]) } else { 0 }
}

// These are the options that FFmpeg's manual gives a metadata specifier, and not a stream
// specifier. Its first letter says whether it's for the file, a stream, a chapter or a program.
spec fn has_metadata_specifier(key: [u8]) -> Bool { key == "metadata" or key == "map_metadata" }

// Reads a specifier such as a:1, or for metadata s:a:1. It's none if it isn't for just one stream.
pub spec fn read_target(key: [u8], specifier: [u8]) -> Target? {
  if has_metadata_specifier(key) and not specifier.starts_with("s:") { return none }
  stream = if has_metadata_specifier(key) { specifier[2..] } else { specifier }
  kind: Kind = if stream.starts_with("v:") {
    :video
  } else if stream.starts_with("a:") {
    :audio
  } else {
    return none
  }

  Target { kind, number: try read_number(stream[2..]) }
}

// No test can run these definitions, so here they are on some forms from FFmpeg's manual.
pub proof fn reads_arguments_like_ffmpeg() {
  claim read_arguments(["-i", "-y", "-"], ["y"]) == [Item.option("i", none, "-y"), Item.file("-")]
  claim read_arguments(["-y", "a"], ["y"]) == [Item.option("y", none, none), Item.file("a")]
  claim read_arguments(["-c:a:1", "aac"], []) == [Item.option("c", "a:1", "aac")]
  claim read_target("metadata", "s:a:12") == Target { kind: :audio, number: 12 }
  claim read_target("map_metadata", "s:v:0") == Target { kind: :video, number: 0 }
  claim read_target("metadata", "a:0") is none and read_target("c", "v") is none
}
