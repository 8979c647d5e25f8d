test escape {
  "", :option           => ""
  "iw/2", :option       => "iw/2"
  "é 日本語", :option   => "é 日本語"
  `C:\clips`, :option   => `C\:\\clips`
  "it's", :option       => `it\'s`
  "a=b,c;[d]", :option  => "a=b,c;[d]"
  "a=b:c,d;[e]", :graph => `a=b:c\,d\;\[e\]`
  " ", :option          => `\ `
  "  a  b  ", :option   => `\  a  b \ `
  "\ta\nb\n", :graph    => "\\\ta\nb\\\n"
}

test "both layers match the example in FFmpeg's manual" {
  once = escape("this is a 'string': may contain one, or more, special characters", :option)
  expect once == `this is a \'string\'\: may contain one, or more, special characters`
  expect escape(once, :graph)
    == `this is a \\\'string\\\'\\: may contain one\, or more\, special characters`
}
