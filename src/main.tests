// Starting and stopping the server. The other tests that run it are in scenes/, by subject.
import server/scenarios { checkpoint, send_sigterm, wait }
import ./scenes/players { join, receive, send, with_players }

// Runs the real main on a simulated network and clock.
pub fn with_server(scene: fn()) {
  scenarios.run(main, settings: ["--listen", "127.0.0.1:8090"], scene)
}

test "time stands still while nobody is playing" with scenarios {
  with_server(() => {
    wait(100s)
    join("ann")
    expect send("ann", "look\n").starts_with("Night 1, 23:00.")
  })
}

test "a shutdown says goodbye, and doesn't wait for an idle player" with scenarios {
  with_players(["ann"], () => {
    since = checkpoint()
    send_sigterm()
    expect since.exit_codes() == [0]
    expect receive("ann").ends_with("The campground is closing. Good night.\n")
  })
}
