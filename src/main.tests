// Starting and stopping the server. The other tests that run the real main, on a simulated network,
// disk and clock, are in scenes/. That has a file for each topic, and their shared helpers are in
// scenes/helpers.tests.
import server/scenarios { send_sigterm }
import ./scenes/helpers { hear, send, token_of, with_server }

with scenarios

test "the server doesn't start with a mistake in its plan" {
  scenarios.run(
    main,
    autostart: false,
    settings: ["TOKENS=ann:{token_of("ann")}"],
    files: [("plan", "mon 08:00-12:00 anne")],
    () => {
      outcome = scenarios.run_command("--listen 127.0.0.1:8090 --plan plan")
      expect outcome.exit_code == 2
      expect outcome.stderr.contains("line 1 of the plan")
    },
  )
}

test "a shutdown tells callers to call again" {
  with_server(() => {
    _ = send("a", "CALL")
    send_sigterm()
    expect hear("a") == ["BYE restarting"]
  })
}
