// A write that waits for a lock in the database holds one of its few connections meanwhile. So
// writes that want the same lock queue here first, and only the front of each queue goes on. The
// database's locks still keep every rule, across all copies of the server.
import error
import server/http
import server/slots
import ./access { Identity }
import ./fields

pub data QueueWrites {}

// This is the library's usual order, with the wait just before the route runs.
pub QueueWrites is http.Order<Identity> {
  fn answer(
    self,
    edit arrived: http.Arrived<Identity>,
    steps: http.OrderSteps<Identity>,
  ) -> http.Response {
    arrived.require_path()
    route = arrived.require_route()
    if not route.writes { return arrived.run(steps, route) }

    arrived.require_caller()
    caller = arrived.caller() else panic("every write needs a caller")
    queue = find_queue(caller, arrived.values(route)) else return arrived.run(steps, route)

    // A client that's slow to send its body mustn't keep a place at the front.
    arrived.read_body(steps, fields.max_body)
    patience = Duration.from_ms(arrived.request().time_limit_ms())
    slots.run_when_free(queue.name, () => queue.front, patience, () => arrived.run(steps, route))
      else fail error.unavailable("earlier writes still hold the lock")
  }
}

// `front` is how many may be in the database at once.
data Queue { name: Text, front: Int }

// A project's members have one write at work, and the next waiting for its lock. The administrator
// has queues apart, so that ending someone's access doesn't wait behind all of that person's
// writes. A stranger has none, since they take no lock, and waiting would tell them that a project
// is there.
fn find_queue(caller: Identity, path: [(Str, Str)]) -> Queue? {
  match (caller, id_in(path, "project"), id_in(path, "account")) {
    (:admin, some(project), _) => Queue { name: "roles in {project}", front: 1 }
    (:admin, none, some(account)) => Queue { name: "token of {account}", front: 1 }
    (:account(id, _), some(project), _) if access.has_joined(id, project) => Queue {
      name: "project {project}",
      front: 2,
    }
    else => none
  }
}

fn id_in(path: [(Str, Str)], name: Str) -> Int? {
  (try path.first_where(part => part.0 == name)).1.to_int()
}
