// Handles one connection: it learns who is there, and then carries out their commands.
import net
import shared_state
import tasks
import server/listener
import ./commands
import ./line { Ticket }
import ./notices { Notice }
import ./switchboard { Live }

const max_line_size = 4_096

pub const options: listener.Options = listener.Options {
  read_timeout: 5m,
  shutdown_timeout: 4s,
  files_per_connection: 0,
}

// However a connection ends, even in a panic, this takes its caller out of the line.
unique type Presence { ticket: Ticket } cleanup hang_up(ticket)

fn hang_up(ticket: Ticket) {
  shared_state.change(Live, (board, _) => board.hang_up(ticket))
}

pub fn handle_connection(edit connection: listener.Connection) {
  send(edit connection, :hello)
  connection.mark_idle()

  // A bad first line closes the connection, since the client may be speaking another protocol.
  if commands.parse(connection.read_line(max_line_size)) != :call {
    return send(edit connection, :refused(:bad_command))
  }

  presence = Presence { ticket: shared_state.change(Live, (board, _) => board.call()) }
  connection.idle_timeout = forever  // Someone on hold has nothing to say.
  send(edit connection, status(presence.ticket))
  loop {
    connection.mark_idle()
    match commands.parse(connection.read_line(max_line_size)) {
      some(:status) => send(edit connection, status(presence.ticket))
      some(:quit) => return send(edit connection, :goodbye(:quit))
      else => send(edit connection, :refused(:bad_command))
    }
  }
}

fn status(ticket: Ticket) -> Notice {
  position = shared_state.read(Live, board => board.line.position(ticket))
  :holding(position else panic("a caller is in line until they hang up"))
}

fn send(edit connection: listener.Connection, notice: Notice) {
  connection.send("{notice.line()}\n")
}

pub fn send_goodbye(socket: net.Conn, reason: listener.EndReason) {
  notice: Notice = match reason {
    :full => :goodbye(:full)
    :draining => :goodbye(:restarting)
    :idle | :too_long | :stopped(_) | :closed | :aborted => return
  }

  _ = Net.write(socket, "{notice.line()}\n")
}
