// Handles one connection: it reads each call, and sends its reply before it reads the next.
import net
import tasks
import server/listener
import ./catalog { Catalog }
import ./protocol { Refusal, Reply, max_line_size }
import ./session { Session }

// A portal may send this much before it reads any reply.
const max_unread_calls_size = 4 << 20

pub const options: listener.Options = listener.Options {
  shutdown_timeout: 4s,
  idle_timeout: session.search_lifetime,  // Closing the connection would end its searches.
  read_timeout: 60s,
  files_per_connection: 0,
  memory_per_connection: 1 << 20,  // A session checks for memory before it opens each search.
}

pub fn handle_connection(edit connection: listener.Connection, offered: Catalog) {
  var searches = Session()
  loop {
    connection.mark_idle()
    line = connection.read_line(max_line_size) catch :too_long {
      connection.skip_line()
      message = "a call can have at most {max_line_size} bytes"
      send(edit connection, :error(Refusal { error: :bad_call, message }))
      continue
    }

    reply = searches.answer(offered, protocol.parse_call(line), Clock.monotonic()) catch refusal {
      Reply.error(refusal)
    }

    send(edit connection, reply)

    // This client may be speaking some other protocol. Any other refusal leaves the connection
    // open, since it carries many students' calls.
    if reply is :error(Refusal { error: :not_json, .. }) { return }

    // With calls already waiting, nothing else would give the other connections a turn.
    if not tasks.yield_now() { return }
  }
}

fn send(edit connection: listener.Connection, reply: Reply) {
  connection.send_while_reading(reply.line(), max_unread_calls_size)
}

pub fn send_goodbye(socket: net.Conn, reason: listener.EndReason) {
  match reason {
    :full => {
      reply = Reply.error(Refusal { error: :busy, message: "the server is full" })
      _ = Net.write(socket, reply.line())
    }
    :draining | :idle | :too_long | :stopped(_) | :closed | :aborted => {}
  }
}
