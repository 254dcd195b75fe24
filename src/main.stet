// labelwire --listen HOST:PORT --facts FILE
//
// Serves the nutrition facts in FILE, in the binary records that PROTOCOL.md describes.

import cli
import io
import net
import tasks
import server/listener
import ./facts_file
import ./talk

data Options is cli.Cli {
  listen: net.Address,  // where clients connect
  facts: cli.File,      // the CSV file of ingredients
}

// Nothing is served from a file whose last line is unfinished.
claim before listener.serve(_, _, _, _, _, _, _) {
  last io.read returned contents and contents.ends_with("\n")
}

claim never uses files except [io.read]
claim never uses network except [listener.serve, talk.handle_connection, talk.send_goodbye]

// The exit code is 2 for a bad option, and 1 for any other failure.
fn main() {
  claim io.read.calls.size <= 1

  Options { listen: address, facts } = cli.read<Options>("labelwire")
  known = facts_file.parse(facts_file.decode(io.read(facts.path())))
  has_listened = listener.serve(
    address.host,
    address.port,
    talk.options,
    port => Console.line("listening on {address.line_with_port(port)}"),
    connection => talk.handle_connection(edit connection, known),
    talk.send_goodbye,
  )
  if not has_listened { tasks.quit(1) }
}
