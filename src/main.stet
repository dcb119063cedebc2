// goats --listen HOST:PORT
//
// Serves Goats on Tethers to players who connect with any line-by-line client.

import cli
import net
import runtime
import tasks
import server/config
import server/listener
import ./capacity { Capacity, least_memory }
import ./computer
import ./computer_workers
import ./game
import ./lobby { Shared }
import ./referee
import ./talk

// A `never uses` claim says that every chain of calls from main to a function passes through one of
// those listed, at any depth. Lobby.play and Lobby.withdraw each have two lists, for two layers of
// the same chains. For example, a typed move passes through talk.handle_line and then Lobby.act.

// In the lobby, every move comes from a player, the referee or a computer, whose claims say what
// each may play. A computer also tries moves as it chooses, but can only read the game that it's
// given.
claim never uses game.Game.play except [lobby.Lobby.play, computer.choose]

claim never uses lobby.Lobby.play except [
  lobby.Lobby.act,
  lobby.Lobby.time_out,
  lobby.Lobby.play_for_computer,
]

// Likewise, a service is withdrawn only by leaving, quitting or disconnecting, or by the referee.
claim never uses game.Game.withdraw except [lobby.Lobby.withdraw]

claim never uses lobby.Lobby.withdraw except [
  lobby.Lobby.leave,
  lobby.Lobby.quit,
  lobby.Lobby.depart,
  lobby.Lobby.time_out,
]

// Further out, these are the functions that ask the lobby for a move or a withdrawal. Nothing else
// can give a game a result, and each of them claims to make neither once a shutdown has begun.
claim never uses lobby.Lobby.play except [
  talk.handle_line,
  referee.time_out,
  computer_workers.play_turn,
]

claim never uses lobby.Lobby.withdraw except [talk.handle_line, referee.time_out, talk.depart]

// A service changes its name only when it's handed over.
claim never uses game.Game.rename except [lobby.Lobby.hand_over]

// A player moves, leaves, hands over or quits only by a command from the connection that has their
// seat.
claim never uses lobby.Lobby.act except [talk.obey]
claim never uses lobby.Lobby.leave except [talk.obey]
claim never uses lobby.Lobby.hand_over except [talk.obey]
claim never uses lobby.Lobby.quit except [talk.obey]

// Serves Goats on Tethers, a territory game for two to four players.
data Options is cli.Cli {
  listen: net.Address,  // where players connect
}

// The exit code is 2 for a bad option or too little memory, and 1 for any other failure.
fn main() {
  Options { listen: address } = cli.read<Options>("goats")
  memory = runtime.read(:memory_limit)
  if memory is some(bytes) and bytes < least_memory {
    fail config.invalid("STET_MEMORY", "the server needs at least {least_memory >> 20}M of memory")
  }

  with Shared = lobby.new(Capacity(memory, talk.options.effective_max_connections())) {
    serve(address)
  }
}

fn serve(address: net.Address) {
  has_listened = listener.serve(
    address.host,
    address.port,
    talk.options,
    port => Console.line("listening on {address.line_with_port(port)}"),
    connection => talk.handle_connection(edit connection),
    talk.send_goodbye,
    background: () => {
      _ = tasks.all(referee.keep_time, computer_workers.play_turns)
    },
  )
  if not has_listened { tasks.quit(1) }
}
