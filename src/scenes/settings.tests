// The settings that keep the server from starting.
import server/scenarios { run_command }
import ../main { with_server }

// These scenes give ADMIN_TOKEN themselves, so they don't take the keys in main.fakes.
with scenarios

fn expect_no_start(settings: Str, complaint: Str) {
  with_server(autostart: false, () => {
    ended = run_command(settings)
    expect ended.exit_code == 2 and ended.stderr.contains(complaint)
  })
}

test "the server doesn't start without an ADMIN_TOKEN of at least 16 bytes" {
  expect_no_start(each("", "ADMIN_TOKEN=123456789012345"), "ADMIN_TOKEN")
}

test "the server doesn't start with a WELD_DISTANCE below 0 or above 1,000,000" {
  expect_no_start(
    "ADMIN_TOKEN=1234567890123456 WELD_DISTANCE={each(-1, 1_000_001)}",
    "WELD_DISTANCE",
  )
}
