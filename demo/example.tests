import system { FakeLog, FakeStdout }

const readme: [u8] = embed "../README.md"
const source: [u8] = embed "example.stet"

// A user's import has a scope before the package's name.
test "README.md shows this example, and what it prints" {
  (_, after_import) = source.cut_bytes("import pacer")
  expect readme.contains(concat(["```stet\nimport net/pacer", try after_import, "```"]))

  var stdout = FakeStdout.new()
  code = with Console = edit stdout, Log = FakeLog.new() { main() }
  expect code == 0 and readme.contains("It prints:\n\n```\n{stdout.out.utf8_lossy()}```")
}
