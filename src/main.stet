// doorframe --listen HOST:PORT
//
// Serves Marks on the Doorframe to line-by-line clients. README.md says how to play, and `help` in
// command.stet lists the commands.

import cli
import net
import tasks
import server/listener
import ./board
import ./game
import ./key
import ./lobby { Shared }
import ./secrecy
import ./session
import ./sitting
import ./view

// A hand is read only to draw it or to prompt its player, which secrecy.stet covers, or for a bot
// to play it.
claim never uses game.Game.hand except [board.draw, board.prompt, sitting.Sitting.take_turn_by_bot]

// A key is put into words only in the news, which secrecy.stet covers too.
claim never uses key.Key.spell except [view.news]

data Options is cli.Cli {
  listen: net.Address,  // where players connect
}

// The exit code is 2 for a bad option, and 1 for any other failure.
fn main() {
  Options { listen: address } = cli.read<Options>("doorframe")
  with Shared = lobby.new() {
    has_listened = listener.serve(
      address.host,
      address.port,
      session.options,
      port => Console.line("listening on {address.line_with_port(port)}"),
      connection => session.handle_connection(edit connection),
      session.send_goodbye,
      background: lobby.watch_deadlines,
    )
    if not has_listened { tasks.quit(1) }
  }
}
