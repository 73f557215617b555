// Runs the real main on a simulated network and clock. The tests here are of its starting and
// stopping, and those in scenes/ are of all that it does in between.
import server/scenarios { checkpoint, send_sigterm }
import ./scenes/helpers { connect_and_send, receive, send, time_now }

pub fn with_server(scenario: fn()) {
  scenarios.run(main, settings: ["--listen", "127.0.0.1:8090"], scenario)
}

// Serves as main does, but with other options and other background work. The test provides Shared.
pub fn with_rigged_server(options: listener.Options, background: concurrent fn(), scenario: fn()) {
  scenarios.run(() => {
    has_listened = listener.serve(
      "127.0.0.1",
      8090,
      options,
      _ => {},
      connection => session.handle_connection(edit connection),
      session.send_goodbye,
      background,
    )
    if has_listened { 0 } else { 1 }
  }, scenario)
}

test "a server that can't start says why on standard error, and leaves a running one alone"
    with scenarios {
  with_server(() => {
    (arguments, exit_code) = each(("", 2), ("--listen nonsense", 2), ("--listen 127.0.0.1:8090", 1))
    ended = scenarios.run_command(arguments)
    expect ended.exit_code == exit_code and ended.stdout == "" and ended.stderr.contains("listen")
    expect connect_and_send("ann", "help\n").starts_with("Commands:\n")
  })
}

test "a shutdown says goodbye, and doesn't wait for an idle client" with scenarios {
  with_server(() => {
    _ = send("ann", "help\n")
    (since, began) = (checkpoint(), time_now())
    send_sigterm()
    expect since.exit_codes() == [0]
    expect time_now() - began < 1s
    expect receive("ann") == "The server is shutting down. Goodbye.\n"
  })
}

test "a shutdown says goodbye to a client that's partway through a line" with scenarios {
  with_server(() => {
    _ = send("ann", "join den ann\nlo")
    (since, began) = (checkpoint(), time_now())
    send_sigterm()
    expect since.exit_codes() == [0]
    expect time_now() - began < 4s
    expect receive("ann") == "The server is shutting down. Goodbye.\n"
  })
}
