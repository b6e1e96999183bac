import system { FakeStdout }

const readme: [u8] = embed "../README.md"
const source: [u8] = embed "first.stet"

test "this is the README's first example, and it prints what the README shows" {
  expect readme.contains(source.replace("import gridprint", "import local/gridprint"))

  var stdout = FakeStdout.new()
  code = with Console = edit stdout { main() }
  expect code == 0
  printed = "true\nlayout 0, after rotate_270\n"
  expect stdout.out.utf8_lossy() == printed and readme.contains("```text\n{printed}```")
}
