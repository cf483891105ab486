// Starting and stopping the broker. family.tests has the family file.
import server/scenarios { checkpoint, send_sigterm, start, wait }
import ./devices { child, family_file, join, send, with_broker, with_family_file }

with scenarios

test "a certificate without its key doesn't fall back to plain TCP" {
  with_family_file(family_file([child("mia")]), () => {
    since = checkpoint()
    start((devices.arguments + ["--certificate", "chain.pem"]).map(argument => copy argument))
    expect since.exit_codes() == [2]
    expect since.was_logged("go together")
  })
}

test "a member may stay silent for hours, and a shutdown doesn't wait for them" {
  with_broker(() => {
    join(["mum"])
    wait(5h)
    expect send("mum", "ping") == ["ok"]

    since = checkpoint()
    send_sigterm()
    expect since.exit_codes() == [0]
    expect checkpoint().at - since.at < 1000
  })
}
