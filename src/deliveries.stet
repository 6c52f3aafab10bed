// The updates that are on their way to peers. Until one is acknowledged, its connection keeps the
// versions of a policy that it's between, so a peer that stops reading may have to be cut off.
import logging
import net
import tasks
import server/saved_state
import ./memory
import ./names { Name }
import ./policies { Policy }
import ./state { Credentials, database, State }

// A removed peer has this long to finish, which is just over its time to acknowledge one update.
const removal_grace = 32s
const removal_check_period = 2s

const ended = tasks.Notify.new()

// `start_size` and `target_size` are the memory that the two versions take.
type Update { login: Credentials, start_size: Int, target_size: Int, replaced: saved_state.Watch }

// `old_size` is the memory that it keeps for versions that are no longer the peer's.
data Recipient { socket: net.ConnId, login: Credentials, is_outdated: Bool, old_size: Int }

pub type Updates { by_socket: Map<net.ConnId, Update> = Map() }

pub shared port Underway = Updates { add, remove, has, recipients }

default Underway = Updates {}

fn Updates.add(edit self, socket: net.ConnId, take update: Update) { @by_socket[socket] = update }

fn Updates.remove(edit self, socket: net.ConnId) {
  _ = @by_socket.swap_remove(socket)
  ended.wake_all()
}

fn Updates.has(self, socket: net.ConnId) -> Bool { @by_socket.has(socket) }

fn Updates.recipients(self) -> List<Recipient> {
  @by_socket.map((socket, update) => {
    is_outdated = update.replaced.is_due()
    old_size = update.start_size + if is_outdated { update.target_size } else { 0 }
    Recipient { socket, login: update.login, is_outdated, old_size }
  })
}

// An update counts as on its way until this is dropped.
pub unique type Delivery { socket: net.ConnId } cleanup Underway.remove(socket)

// `target` has to be the peer's policy as it is now.
pub fn Delivery.new(
  socket: net.ConnId,
  login: Credentials,
  start: Frozen<Policy>?,
  target: Policy,
) -> Delivery {
  replaced = watch_for_new_version(policy_to_watch(database.state(), login))
  delivery = Delivery { socket }
  Underway.add(socket, Update {
    login,
    start_size: start?.size() else 0,
    target_size: target.size(),
    replaced,
  })

  delivery
}

// A removed peer has no policy, so its last update is out of date from the start. But if another
// peer has taken its name, that waits for a new version of the other's policy.
fn policy_to_watch(state: State, login: Credentials) -> Name? {
  (state.peer_through_renames(login) else state.peer(login.name))?.policy
}

// Returns a watch that's due once the policy is saved again or removed, or at once if there's none.
// Even a save with the same items counts, since the state then has another copy, and the one that's
// being sent takes memory of its own.
fn watch_for_new_version(policy: Name?) -> saved_state.Watch {
  // A watch is due at any save of a row that its test read, whatever the test would then say. So
  // this test is here to read the policy's row, and not to wait for it to go.
  database.watch(state => not (policy is some(name) and state.has_policy(name)))
}

// Cuts off the peers that are partway through an update to a version that has been replaced.
// Returns whether that freed any memory.
pub fn cut_off_outdated() -> Bool {
  cut_off_and_wait(holders().filter(holder => holder.is_outdated))
}

// Cuts off every peer that keeps an old version, even as the start of an up-to-date change, if
// `is_worth_it` says so of the most that this could free. Returns whether it freed any memory.
pub fn cut_off_all(is_worth_it: fn(Int) -> Bool) -> Bool {
  all = holders()
  is_worth_it(all.sum(holder => holder.old_size)) and cut_off_and_wait(all)
}

fn holders() -> List<Recipient> {
  Underway.recipients().filter(recipient => recipient.old_size > memory.max_harmless_hold)
}

fn cut_off_and_wait(recipients: [Recipient]) -> Bool {
  for recipient in recipients { cut_off(recipient, "out-of-date") }
  not recipients.is_empty()
    and ended.wait_until(1s, () => recipients.all(recipient => not Underway.has(recipient.socket)))
}

// Cuts off each connection that's still being updated well after its peer was removed. It runs
// until it's canceled.
pub fn cut_off_removed() {
  var deadlines = Map<net.ConnId, MonotonicTime>()
  while tasks.sleep(removal_check_period) is :woke {
    now = Clock.monotonic()
    removed = Underway.recipients().filter(recipient => is_removed(recipient.login))
    deadlines = Map.of(
      removed,
      recipient => (recipient.socket, deadlines.get(recipient.socket) else now + removal_grace),
    )
    for recipient in removed {
      if deadlines[recipient.socket] <= now { cut_off(recipient, "removed") }
    }
  }
}

pub fn is_removed(login: Credentials) -> Bool {
  database.state().policy_through_renames(login) is none
}

fn cut_off(recipient: Recipient, reason: LogLine) {
  logging.warn("peer disconnected", [("reason", reason), ("peer", "{recipient.login.name}")])
  Net.cancel_holder(recipient.socket)
}
