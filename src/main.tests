// Starting the server. api_tests/ has the tests of its routes.
import server/scenarios

test "the server doesn't start without an ADMIN_TOKEN of 16 bytes" with scenarios {
  (setting, reason) = each(("", "isn't set"), ("ADMIN_TOKEN=just-15-letters", "under 16 bytes"))
  scenarios.run(main, autostart: false, () => {
    ended = scenarios.run_command(setting)
    expect ended.exit_code == 2
    expect ended.stderr.contains("ADMIN_TOKEN") and ended.stderr.contains(reason)
  })
}
