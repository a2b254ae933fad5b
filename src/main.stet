// TOKENS=NAME:TOKEN,… frontdesk --listen HOST:PORT
//
// A waiting line that lets callers hang up and keep their place. README.md has the protocol.
import cli
import net
import system
import tasks
import server/config
import server/listener
import ./switchboard { Live }
import ./talk

data Options is cli.Cli {
  listen: net.Address,  // where callers and receptionists connect
}

// The exit code is 2 for a bad option, and 1 for any other failure.
fn main() {
  system.private_file_modes()  // so that this machine's other users can't read what it saves
  options = cli.read<Options>("frontdesk")
  tokens = config.tokens_from_env("TOKENS")
  with Live = switchboard.new() {
    has_listened = listener.serve(
      options.listen.host,
      options.listen.port,
      talk.options,
      port => Console.line("listening on {options.listen.line_with_port(port)}"),
      connection => talk.handle_connection(edit connection, tokens),
      talk.send_goodbye,
    )
    if not has_listened { tasks.quit(1) }
  }
}
