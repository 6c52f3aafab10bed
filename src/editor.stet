// Chooses which task runs a command.
//
// A connection usually makes its own edits, so that they share syncs, a shutdown can stop a long
// one, and a panic ends only that edit. But when memory is short, the runtime may stop a connection
// at any point. So edits then go, one at a time, to the editor, which is one of main's tasks.
// Nothing stops that, so it has to check for room itself, and a panic there ends the daemon.
import system
import tasks
import server/config
import server/mailbox
import ./audit
import ./commands { Edit }
import ./deliveries
import ./edits { Unfit }
import ./lines { Line }
import ./memory
import ./queries
import ./refusal { OverLimit, Refusal }
import ./replies { Reply }

pub data Request { operator: Text, line: Line }

pub type Answer = ok(Reply) | refused(Refusal) | over_limit(OverLimit)

pub shared port Editor = mailbox.Mailbox<Request, Answer>

pub fn answer(request: Request) -> Answer {
  if request.line.is_query() or not memory.is_short() {
    if try_on_connection(request) is some(given) { return given }
  }

  mailbox.call(Editor, request) catch failure { :refused(refusal.unsaved(failure.had_no_effect())) }
}

// Returns none if nothing was done, for lack of memory. A group edit may need any amount, so it
// isn't held to the connection's limit.
fn try_on_connection(request: Request) -> Answer? {
  outcome = tasks.isolated(
    tasks.Limits { memory: system.no_limit },
    count_nested: false,
    () => attempt(request),
  ) catch stop {
    if stop.reason is :memory and not stop.had_side_effect { return none }
    return :refused(refusal.unsaved(not stop.had_side_effect))
  }

  if outcome is :answered(given) { given } else { none }
}

// Runs the editor until it's canceled.
pub fn serve() { mailbox.serve(Editor, request => answer_as_editor(request)) }

fn answer_as_editor(request: Request) -> Answer {
  if not config.has_memory_for_growth() { _ = deliveries.cut_off_outdated() }
  loop {
    match attempt(request) {
      :answered(given) => return given
      :unfit(unfit) => if not make_room(unfit) {
        with Log = audit.naming(request.operator) { audit.log_unsaved(unfit.command, unfit.reason) }
        return :refused(:not_saved)
      }
    }
  }
}

// A peer whose update is up to date is only cut off as a last resort, and not for an addition that
// would be refused anyway.
fn make_room(unfit: Unfit) -> Bool {
  deliveries.cut_off_outdated()
    or deliveries.cut_off_all(freed => unfit.may_change_routes or memory.has_spare_without(freed))
}

type Outcome = answered(Answer) | unfit(Unfit)

fn attempt(request: Request) -> Outcome {
  if request.line.memory_to_parse() > memory.room() {
    return :unfit(Unfit {
      command: "",
      reason: "its line doesn't fit in memory",
      may_change_routes: true,
    })
  }

  command = commands.parse(request.line.bytes()) catch fault { return :answered(:refused(fault)) }
  match command {
    :query(query) => :answered(Answer.ok(queries.reply_to(query)) catch fault { :refused(fault) })
    :edit(asked) =>
      audit.log_if_stopped(request.operator, asked.summary(), () => run(request.operator, asked))
  }
}

fn run(operator: Str, command: Edit) -> Outcome {
  with Log = audit.naming(operator) {
    Outcome.answered(:ok(edits.make(command, memory.room()))) catch failure {
      match failure {
        Refusal(fault) => :answered(:refused(fault))
        OverLimit(over) => :answered(:over_limit(over))
        Unfit(unfit) => :unfit(unfit)
      }
    }
  }
}
