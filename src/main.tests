// These tests run the real main on a simulated network and clock.
import json
import server/scenarios { checkpoint, send_sigterm, write_bytes }
import ./samples { course, section, term }

fn small_catalog() -> Listing {
  term([course("CS101", [[section("L1", ["mon 09:00 10:00 north"])]])])
}

fn with_server(listed: Listing, scenario: fn()) {
  scenarios.run(
    main,
    settings: ["--listen", "127.0.0.1:8090", "--catalog", "catalog.json"],
    files: [("catalog.json", json.encode(listed))],
    scenario,
  )
}

// Sends a call on the named connection, which stays open, and returns the reply.
fn call(connection: Str, line: Str) -> Text {
  write_bytes(connection, "{line}\n", 1s).bytes().utf8_lossy().trim()
}

// Returns a reply's error if it has one, and otherwise its status.
fn outcome(reply: Str) -> Text {
  parsed = json.parse(reply)
  parsed.at("error").opt_text() else parsed.at("status").text()
}

test "a refused call names its search, and leaves the connection open" with scenarios {
  with_server(small_catalog(), () => {
    expect call("portal", `{"call":"start","id":"ann","courses":["CS999"]}`)
      == `{"status":"error","id":"ann","error":"unknown_course","message":"there's no course CS999"}`

    for line in [
      `{"call":"start","id":"ann","courses":[]}`,
      `{"call":"start","id":"ann","courses":["CS101"],"unavailble":[]}`,
      `{"call":"enroll","id":"ann"}`,
    ] {
      expect call("portal", line).starts_with(`{"status":"error","id":"ann","error":"bad_call"`)
    }

    expect outcome(call("portal", "x".repeat(70_000))) == "bad_call"
    expect outcome(call("portal", `{"call":"start","id":"ann","courses":["CS101"]}`)) == "accepted"
  })
}

test "a line that isn't JSON closes the connection" with scenarios {
  with_server(small_catalog(), () => {
    reply = write_bytes("portal", "hello\n", 1s)
    expect outcome(reply.bytes().utf8_lossy()) == "not_json"
    expect reply.is_closed()
  })
}

test "a shutdown doesn't wait for an idle portal" with scenarios {
  with_server(small_catalog(), () => {
    _ = call("portal", `{"call":"start","id":"ann","courses":["CS101"]}`)
    since = checkpoint()
    send_sigterm()
    expect since.exit_codes() == [0]
    expect checkpoint().at - since.at < 1000
  })
}
