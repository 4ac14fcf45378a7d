expect build_of("Device: Pixel\nBuild:  4.2+7 \r\nat a.a.a(:1)") == :named("4.2+7")
expect build_of("Build: 1\nBuild:1\n") == :named("1")
expect build_of("Build: 1\nat a.a.a(:1)\nBuild: 2\n") == :conflicting
expect build_of("Build:\nBuild: 2\n") == :conflicting
expect build_of(each("", "Build: \n", "OS Build: 1", " Build: 1")) == :missing
expect build_of(concat(["Build: ", [0xff], "\n"])) == :missing

test "a Build: line with no line break has an empty name" {
  cut = each("Build:", "Build: 1", "Build: 1 ", "Build: 1\r")
  expect build_of(cut) == :missing
  expect build_of("Build:\n{cut}") == :missing
  expect build_of("Build: 1\n{cut}") == :conflicting
}
