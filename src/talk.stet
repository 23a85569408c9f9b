// Handles one connection: it reads each call, and sends its reply before it reads the next.
import net
import server/listener
import ./catalog { Catalog }
import ./protocol { Call, Refusal, Reply, max_line_size }

pub const options: listener.Options = listener.Options {
  shutdown_timeout: 4s,
  files_per_connection: 0,
}

pub fn handle_connection(edit connection: listener.Connection, offered: Catalog) {
  loop {
    connection.mark_idle()
    line = connection.read_line(max_line_size) catch :too_long {
      connection.skip_line()
      message = "a call can have at most {max_line_size} bytes"
      send(edit connection, :error(Refusal { error: :bad_call, message }))
      continue
    }

    reply = answer(protocol.parse_call(line), offered) catch refusal { Reply.error(refusal) }
    send(edit connection, reply)

    // This client may be speaking some other protocol. Any other refusal leaves the connection
    // open, since it carries many students' calls.
    if reply is :error(Refusal { error: :not_json, .. }) { return }
  }
}

fn answer(call: Call, offered: Catalog) -> Reply {
  :start(start) = call
  for code in start.courses {
    if offered.course(code) is none {
      fail Refusal { id: start.id, error: :unknown_course, message: "there's no course {code}" }
    }
  }

  :accepted(protocol.Accepted { id: start.id })
}

fn send(edit connection: listener.Connection, reply: Reply) { connection.send(reply.line()) }

pub fn send_goodbye(socket: net.Conn, reason: listener.EndReason) {
  match reason {
    :full => {
      reply = Reply.error(Refusal { error: :busy, message: "the server is full" })
      _ = Net.write(socket, reply.line())
    }
    :draining | :idle | :too_long | :stopped(_) | :closed | :aborted => {}
  }
}
