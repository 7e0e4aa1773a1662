// README.md's examples are one session. Each `$ retake` line is followed by all that it prints.
import server/scenarios { move_clock }
import ./helpers { retake, with_no_log }

const readme: Str = embed "../../README.md"

test "README.md's examples print what it shows, now and in fifty years" with scenarios {
  years = each(0, 50)
  examples = readme.split_text("\n    $ retake ").list()
  expect examples.size > 1
  with_no_log(() => {
    move_clock(years * 365 * 24h)
    for example in examples[1..] {
      lines = example.lines()
      var shown = ""
      for line in lines[1..] {
        if not line.is_empty() and not line.starts_with("    ") { break }
        shown.add("{line.trim_prefix("    ")}\n")
      }

      expect retake(lines[0]) == "{shown.trim_end()}\n"
    }
  })
}
