import system { FakeLog, FakeStdout }

const readme: [u8] = embed "../README.md"
const source: [u8] = embed "main.stet"

test "README.md shows this program, with the imports that another project would write" {
  shown = source.utf8_lossy().replace("import holepunch", "import support/holepunch")
  expect readme.contains("```stet\n{shown}```\n")
}

test "README.md shows what it prints" {
  var stdout = FakeStdout.new()
  code = with Console = edit stdout, Log = FakeLog.new() { main() }
  expect code == 0
  expect readme.contains("```text\n{stdout.out.utf8_lossy()}```\n")
}
