// The examples in README.md, played as they're shown.
import server/scenarios { wait }
import ../main { with_server }
import ./players { receive, receive_until, send, with_players }

test "the first raid" with scenarios {
  with_server(() => {
    raid = "go bucket, wear, go h2, snuffle, rustle, go priya, eat"
    expect send("ann", "ann\n") == """
      SURELY THAT WAS A BEAR
      It is dark, the campers have snacks, and you are a hedgehog.
      What's your name?
      Welcome, ann. Type look for the map, or help.
      Priya scares easily. Try: {raid}

      """
    at_once = send("ann", "{raid}\n")
    wait(40s)
    expect at_once + receive("ann") == """
      You wear the bucket like a very large hat.
      You snuffle into the bucket. HWOOORRGH.
      You thrash about in the dry leaves. CRASH, CRACKLE.
      Priya has a hand on the hamper, with 20 left. You need a scare.
      * Priya hears heavy steps, a great crashing and a deep growl to the east. [size 6: voice 3 + tread 3]
        "Nobody said there were wild boar here." Priya bolts for the car!
      You back out of the bucket.
      You tuck into Priya's marshmallows. Munch, munch, munch...
      * ann eats the last of Priya's marshmallows!

      """
    _ = send("ann", "sleep\n")
    _ = receive_until("ann", "Priya is missing 20 of 20 marshmallows (ann 20).\n")
  })
}

test "being a bear" with scenarios {
  with_players(["ann", "bo"], () => {
    _ = send("ann", "go k5, wear, go h4\nready snuffle, rustle\n")
    _ = send("bo", "go h5\nready wait 2, rustle\n")
    for name in ["bo", "ann"] { _ = receive_until(name, "You're at ") }
    wait(2s)
    _ = send(each("ann", "bo"), "cue\n")
    wait(10s)
    for name in ["ann", "bo"] {
      expect receive(name).contains("""
        * Priya hears a great crashing, a deep growl and 1 long stride to the east. [size 8: voice 3 + tread 3 + strides 2]
          "Surely that was a bear." Priya bolts for the car!
        """)
    }
  })
}
