// Chooses which task runs a command. Either way, `attempt` parses it and hands it to queries.stet
// or edits.stet.
//
// A connection usually makes its own edits, so that they share syncs, a shutdown can stop a long
// one, and a panic ends only that edit. But when memory is short, the runtime may stop a connection
// at any point. So edits then go, one at a time, to the editor, which is one of main's tasks.
// Nothing stops that, so it has to check for room itself, and a panic there ends the daemon.
import system
import tasks
import server/config
import server/mailbox
import ./audit
import ./commands
import ./deliveries
import ./edits
import ./lines { Line }
import ./memory
import ./queries
import ./refusal { NoRoom, OverLimit, Refusal }
import ./replies { Reply }

pub data Request { operator: Text, line: Line }

pub type Answer = ok(Reply) | refused(Refusal) | over_limit(OverLimit)

pub shared port Editor = mailbox.Mailbox<Request, Answer>

pub fn answer(request: Request) -> Answer {
  if not request.line.is_query() and memory.is_short() { return ask_editor(request) }

  // A group edit may need any amount of memory, so it isn't held to the connection's limit.
  limits = tasks.Limits { memory: system.no_limit }
  tasks.isolated(limits, count_nested: false, () => attempt(request)) catch failure {
    match failure {
      NoRoom(_) => ask_editor(request)
      tasks.StopReport(stop) => if stop.reason is :memory and not stop.had_side_effect {
        ask_editor(request)
      } else {
        :refused(refusal.unsaved(not stop.had_side_effect))
      }
    }
  }
}

fn ask_editor(request: Request) -> Answer {
  mailbox.call(Editor, request) catch failure { :refused(refusal.unsaved(failure.had_no_effect())) }
}

// Runs the editor until it's canceled.
pub fn serve() { mailbox.serve(Editor, request => answer_as_editor(request)) }

fn answer_as_editor(request: Request) -> Answer {
  if not config.has_memory_for_growth() { _ = deliveries.cut_off_outdated() }
  loop {
    return attempt(request) catch no_room {
      if make_room(no_room) { continue }
      with Log = audit.naming(request.operator) {
        audit.log_unsaved(no_room.command, no_room.reason)
      }

      :refused(:not_saved)
    }
  }
}

// A peer whose update is up to date is only cut off as a last resort, and not for an addition that
// would be refused anyway.
fn make_room(no_room: NoRoom) -> Bool {
  deliveries.cut_off_outdated()
    or deliveries.cut_off_all(freed => no_room.may_change_routes or memory.has_spare_without(freed))
}

// Parses the line and runs its command, in whichever task this is.
fn attempt(request: Request) -> Answer fails NoRoom {
  Request { operator, line } = request
  if line.memory_to_parse() > memory.room() {
    fail NoRoom { reason: "its line doesn't fit in memory" }
  }

  command = commands.parse(line.bytes()) catch fault { return :refused(fault) }
  reply = match command {
    :query(query) => queries.reply_to(query)
    :edit(asked) => audit.log_if_stopped(operator, asked.summary(), () => {
      with Log = audit.naming(operator) { edits.make(asked, memory.room()) }
    })
  } catch failure {
    match failure {
      Refusal(fault) => return :refused(fault)
      OverLimit(over) => return :over_limit(over)
      NoRoom(no_room) => fail no_room
    }
  }

  :ok(reply)
}
