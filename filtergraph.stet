// Writes a network of media filters as the text that FFmpeg's `-filter_complex` takes.

pub module
