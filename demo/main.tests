import system { FakeLog, FakeStdout }

test "a shell would read the command as the graph's arguments" {
  var stdout = FakeStdout.new()
  code = with Console = edit stdout, Log = FakeLog.new() { main() }
  expect code == 0

  chains: List<Text> = [
    "[0:v:0]split=outputs=2[v0][v1]",
    "[v0]scale=w=1080:h=1920,gblur=sigma=24.5[v2]",
    "[v1]scale=w=1080:h=-2[v3]",
    `[v2][v3]overlay=y=(H-h)/2,drawtext=text=Day 3\\: it\\\'s raining\, again:expansion=none:fontsize=64[picture]`,
    "[1:a:0]afade=duration=1.5[a4]",
    "[0:a:0][a4]amix=duration=first[sound]",
  ]

  inputs: List<Text> = ["ffmpeg", "-i", "clip.mp4", "-i", "music.flac"]
  outputs: List<Text> = ["-map", "[picture]", "-map", "[sound]", "upright.mp4"]
  expect shlex.split(stdout.out.utf8_lossy())
    == inputs + ["-filter_complex", chains.join(";")] + outputs
}
