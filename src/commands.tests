// The spec's grammar, written out for the words that the test below uses.
const valid_lines: List<Text> = [
  "submit A j", "submit B j", "submit A 0", "submit B 0",
  "release A j", "release B j", "release A 0", "release B 0",
  "tick A", "tick B", "crash A", "crash B", "restart A", "restart B",
  "show A", "show B", "show P", "deliver 0", "failback A", "failback B", "clear A", "clear B",
]

test "of all lines with up to three arguments, just those in the spec are accepted" {
  arguments = ["", " A", " B", " P", " j", " 0", " j!"]
  event = each(
    "submit",
    "release",
    "tick",
    "failback",
    "clear",
    "crash",
    "restart",
    "show",
    "deliver",
    "print",
  )
  for first in arguments {
    for second in arguments {
      for third in arguments {
        line = "{event}{first}{second}{third}"
        if valid_lines.has(line) {
          expect parse(line) is not none
        } else {
          expect parse(line) fails Malformed {}
        }
      }
    }
  }
}
