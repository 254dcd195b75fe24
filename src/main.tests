// A scene is a test that runs the real main on a simulated network and clock. These helpers start
// one. The scene here is about stopping, and the rest are in scenes/, by subject.
import server/scenarios { checkpoint, send_sigterm, start, write_bytes }
import ./scenes/fixtures { flour, pantry }
import ./scenes/records { lookup }

const arguments: [Str] = ["--listen", "127.0.0.1:8090", "--facts", "facts.csv"]

pub fn with_server(scenario: fn()) { with_file(pantry(), scenario) }

pub fn with_file(file: [u8], scenario: fn()) {
  scenarios.run(main, settings: arguments, files: [("facts.csv", file)], scenario)
}

// Sends bytes on the named connection, which stays open, and returns what arrives within a second.
pub fn send(connection: Str, bytes: [u8]) -> List<u8> { write_bytes(connection, bytes, 1s).bytes() }

// Starts the server on a file that it has to refuse, and returns what the operator is told.
pub fn complaint_about(file: [u8]) -> Text {
  var complaint = ""
  scenarios.run(main, autostart: false, settings: arguments, files: [("facts.csv", file)], () => {
    since = checkpoint()
    start([])
    expect since.exit_codes() == [1]
    expect not since.output().contains("listening")
    complaint = since.log_lines().join("\n")
  })

  complaint
}

test "a shutdown doesn't wait for an idle client" with scenarios {
  with_server(() => {
    expect not send("a", lookup(flour)).is_empty()
    since = checkpoint()
    send_sigterm()
    expect since.exit_codes() == [0]
    expect checkpoint().at - since.at < 1000
  })
}
