// pacer --listen HOST:PORT --config FILE
//
// A UDP server that turns truck reports into speed advice for an asphalt paver.
must not panic

import cli
import io
import net
import serving
import settings
import tasks
import ./config { Config }
import ./convoy { Convoy }
import ./protocol

// Nothing but `serve` sends a reply.
claim never uses Udp.reply except [serve]

data Options is cli.Cli {
  listen: net.Address,  // where the trucks and the paver send their datagrams
  config: cli.File,     // the crew's settings for this job, in JSON
}

// One task owns the convoy and answers each datagram in turn, since no answer waits for anything.
// Returns true if it was canceled, and false if the socket failed.
fn serve(socket: net.Socket, config: Config) -> Bool {
  // The datagram that has just come is answered with the crew's config, and the clock's time.
  claim before protocol.answer(job, _, request, now) {
    job == config
      and last Clock.now returned now
      and last Udp.receive(_, received, _) returned :ok(_, _)
      and received == request
  }

  // What's sent is that answer, and it goes to whoever sent that datagram.
  claim before Udp.reply(_, to, sent) {
    last Udp.receive returned :ok(_, sender)
      and sender == to
      and last protocol.answer returned some(reply)
      and reply.bytes == sent
  }

  var convoy = Convoy()
  loop {
    var datagram = List<u8>()
    match Udp.receive(socket, edit datagram, protocol.max_request_bytes) {
      :ok(_, sender) => {
        reply = protocol.answer(config, edit convoy, datagram, Clock.now()) else continue

        // Any reply may be lost, so a sender that hears nothing sends its datagram again.
        if Udp.reply(socket, sender, reply) is :refused { Log.line("a reply couldn't be sent") }
      }
      :refused | :timed_out => {}
      :closed | :canceled | :malformed => return tasks.is_canceled()
    }
  }
}

// The exit code is 2 for a bad option or config, and 1 for any other failure.
fn main() -> u8 {
  Options { listen: address, config: file } = cli.read<Options>("pacer") catch e {
    return cli.report(e)
  }

  config = settings.json_file<Config>(file.path())
  _serving = serving.begin()
  socket = net.listen_udp(address.host, address.port)
  Console.line("listening on {address}")
  was_told_to_stop =
    tasks.cancel_when(() => serve(socket, config), () => { _ = Signal.wait_for_term() })
  if was_told_to_stop { 0 } else { io.report(1, "pacer: the socket failed") }
}
