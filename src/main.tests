// Starting and stopping the server. AGENTS.md says where its other tests are.
import server/scenarios { checkpoint, send_sigterm }
import ./classroom { follow, with_lesson }
import ./stories { lighthouse }

test "a bad setting ends the program with code 2, before it listens" with scenarios {
  scenarios.run(main, autostart: false, () => {
    (command, complaint) = each(
      ("--listen 127.0.0.1:8090", "TUTORS"),
      ("TUTORS=ann:0123456789abcdef", "--listen"),
      (
        "TUTORS=a/b:0123456789abcdef --listen 127.0.0.1:8090",
        "a name in TUTORS has to be 1 to 64 letters, digits, - or _",
      ),
    )
    ended = scenarios.run_command(command)
    expect ended.exit_code == 2 and ended.stdout == ""
    expect ended.stderr.contains(complaint)
  })
}

test "a shutdown doesn't wait for idle clients" with scenarios {
  with_lesson(lighthouse, _ => {
    follow("simple")
    since = checkpoint()
    send_sigterm()
    expect since.exit_codes() == [0]
    expect checkpoint().at - since.at < 1000
  })
}
