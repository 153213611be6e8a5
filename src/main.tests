// Scenes about starting and stopping the relay.
import server/scenarios { checkpoint, send_sigterm, wait }
import ./scenes { dial_in, hello, receive, with_server }

with scenarios

test "a caller may wait in silence, and a shutdown doesn't wait for them" {
  with_server(() => {
    dial_in(["sam"])
    wait(1h)
    since = checkpoint()
    send_sigterm()
    expect since.exit_codes() == [0]
    expect checkpoint().at - since.at < 1000
    expect receive("sam") == "BYE shutdown"
  })
}

test "a second relay on the same data exits with 3, and the first carries on" {
  with_server(() => {
    second = scenarios.start_command("--listen 127.0.0.1:8091 --roster roster")
    expect second.wait_for_exit(5m) == 3
    expect hello("sam") == "WELCOME sam student"
  })
}
