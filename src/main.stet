// schedules --listen HOST:PORT --catalog FILE
//
// Streams students' possible timetables to a registration portal. README.md has the protocol.

import cli
import net
import settings
import tasks
import server/config
import server/listener
import ./catalog { Catalog }
import ./listing { Listing }
import ./talk

data Options is cli.Cli {
  listen: net.Address,  // where the portal connects
  catalog: cli.File,    // the term's courses, as JSON
}

// The exit code is 2 for a bad option or catalog, and 1 for any other failure.
fn main() {
  Options { listen: address, catalog: file } = cli.read<Options>("schedules")
  offered = Catalog.of(settings.json_file<Listing>(file.path())) catch catalog.Invalid(e) {
    fail config.exit_error(2, "the catalog is invalid: {e.reason}")
  }

  has_listened = listener.serve(
    address.host,
    address.port,
    talk.options,
    port => Console.line("listening on {address.line_with_port(port)}"),
    connection => talk.handle_connection(edit connection, offered),
    talk.send_goodbye,
  )
  if not has_listened { tasks.quit(1) }
}
