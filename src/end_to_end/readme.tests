// README.md's examples run as they're shown.
import server/scenarios
import ./running { printed_by, with_tool }
import ./writing { countdown }

const readme: [u8] = embed "../../README.md"

test "README.md shows the small example, and the report that it gets" with scenarios {
  expect readme.contains("\ntmp/opcode-room examples/countdown.json\n```")
  expect readme.contains(countdown)
  with_tool(() => { expect readme.contains(printed_by("", countdown)) })
}

test "README.md shows the small example's pins and image" with scenarios {
  with_tool(() => {
    for option in ["--pins", "--image countdown"] {
      expect readme.contains("\n{printed_by(option, countdown)}```")
    }
  })
}
