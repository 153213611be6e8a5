// relay --listen HOST:PORT --roster FILE [--data DIR]
//
// A relay for practice speaking tests. README.md has the protocol.

import cli
import net
import settings
import shared_state
import system
import tasks
import server/listener
import server/saved_state
import ./changes
import ./doubts
import ./gradebook { database }
import ./outbox
import ./refit
import ./register
import ./relay
import ./results
import ./review
import ./roster
import ./scale { Scale }
import ./secrecy
import ./talk
import ./talk/requests
import ./terms { Caller }
import ./who

// **Each request is carried out for the caller who signed in on that connection.**
claim before requests.dispatch(call, _) inside talk.handle_connection { is_signed_in(call.caller) }

// **Results and the scale are only ever looked up for the caller who signed in on that
// connection.**
claim before results.page(_, _, caller, _, _) inside talk.handle_connection { is_signed_in(caller) }
claim before results.standings(_, caller) inside talk.handle_connection { is_signed_in(caller) }

// **So are a manager's lists, and a change is only made in that caller's name.**
claim before review.find(_, caller, _, _) inside talk.handle_connection { is_signed_in(caller) }
claim before review.history(_, caller, _, _) inside talk.handle_connection { is_signed_in(caller) }

claim before changes.Change.new(caller, _, _, _) inside talk.handle_connection {
  is_signed_in(caller)
}

claim never uses gradebook.Gradebook.add_change except [talk.handle_connection]

// **WHO shows only what the caller who signed in may see.**
claim before who.report(_, _, caller) inside talk.handle_connection { is_signed_in(caller) }

// **A caller only speaks, and collects mail, as themselves.**
claim before relay.Relay.speak(_, _, call, _, _) inside talk.handle_connection {
  is_signed_in(call.caller)
}

claim before relay.Relay.collect_mail(_, call) inside talk.handle_connection {
  is_signed_in(call.caller)
}

// **Nothing is posted to a caller but their welcome, their notices, and speech that they're to
// hear.** Each of these three functions has a claim on what it posts, and to whom.
claim never uses relay.Relay.post except [
  relay.Relay.welcome,
  relay.Relay.announce,
  relay.Relay.pass_on,
]

claim never uses outbox.Outbox.push except [relay.Relay.post]

spec fn is_signed_in(caller: Caller) -> Bool {
  any roster.Roster.sign_in(_, _, _) returned pass { pass.caller == caller }
}

data Options is cli.Cli {
  listen: net.Address,  // where callers dial in
  roster: cli.File,     // the file that lists each caller's name, role and token
  data: cli.File?,      // the folder that holds the interviews and marks (data by default)
}

fn serve(address: net.Address, background: concurrent fn()) {
  has_listened = listener.serve(
    address.host,
    address.port,
    talk.options,
    port => Console.line("listening on {address.line_with_port(port)}"),
    connection => talk.handle_connection(edit connection),
    talk.send_goodbye,
    background,
  )
  if not has_listened { tasks.quit(1) }
}

// Runs until it's canceled. If the file can't be read, the last good roster stays in use.
fn follow_roster(file: Path) {
  settings.on_reload(
    [file],
    1s,
    _ => Frozen.of(roster.load(file)),
    latest => {
      shared_state.change(relay.Shared, (state, tx) => state.set_roster(edit tx, latest))
    },
  )
}

// The exit code is 2 for a bad option or roster, 3 if the data is in use, 4 if it's damaged, and 1
// for any other failure.
fn main() {
  // New interviews are numbered from above every saved one.
  claim before relay.new(last_id, _, _) { gradebook.Gradebook.last_id returned last_id }
  claim before relay.new(_, scale, _) {
    any gradebook.Gradebook.shared_interviews returned saved { scale.interviews == saved }
  }

  system.private_file_modes()  // so that this machine's other users can't read what it saves
  options = cli.read<Options>("relay")
  roster_file = options.roster.path()
  first_roster = roster.load(roster_file)
  data: Path = options.data?.path() else "data"
  with saved_state.Store = database.open_in(data) {
    scale = Scale(database.state().shared_interviews())
    change_count = database.state().change_count()
    with relay.Shared = relay.new(database.state().last_id(), scale, first_roster) {
      database.upkeep().run(() => {
        serve(options.listen, () => {
          _ = tasks.all(
            () => refit.follow_gradebook(change_count),
            register.follow_relay,
            doubts.follow_relay,
            () => follow_roster(roster_file),
          )
        })

        register.finish()
      })
    }
  }
}
