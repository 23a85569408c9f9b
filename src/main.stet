// schedules --listen HOST:PORT --catalog FILE
//
// Streams students' possible timetables to a registration portal. README.md has the protocol.

import cli
import io
import json
import net
import tasks
import server/config
import server/listener
import ./catalog { Catalog }
import ./listing { Listing }
import ./talk

data Options is cli.Cli {
  listen: net.Address,  // where the portal connects
  catalog: cli.File,    // the term's courses, as JSON
}

// The exit code is 2 for a bad option or catalog, and 1 for any other failure.
fn main() {
  Options { listen: address, catalog: file } = cli.read<Options>("schedules")
  offered = Catalog.of(read_listing(file)) catch catalog.Invalid(e) {
    fail config.exit_error(2, "the catalog is invalid: {e.reason}")
  }

  has_listened = listener.serve(
    address.host,
    address.port,
    talk.options,
    port => Console.line("listening on {address.line_with_port(port)}"),
    connection => talk.handle_connection(edit connection, offered),
    talk.send_goodbye,
  )
  if not has_listened { tasks.quit(1) }
}

// A setting can make `settings.json_file` skip unknown keys, and skipping a misspelled `lectures`
// would permit its lab with every lecture.
fn read_listing(file: cli.File) -> Listing {
  bytes = io.read(file.path()) catch e { fail config.exit_error(2, "can't read the catalog: {e}") }
  json.decode_strict<Listing>(bytes) catch e {
    line = 1 + bytes.first_items(e.offset else bytes.size).count(byte => byte == '\n')
    fail config.exit_error(2, "the catalog is invalid at line {line}: {e}")
  }
}
