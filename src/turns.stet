// Writes take turns, across all copies of the server, so what a handler has checked is still true
// when it commits. Serializable transactions wouldn't do: a change to a large census reads most of
// the study, and would lose to any other write, every time. Readers take no turn.
import error
import sql
import server/db { Tx }
import server/http
import server/slots

// ## In the database

const lock_id: Sql = "hashtextextended('the turn to write to ' || current_schema(), 0)"

// Waits for the writes that came first, and holds up the rest until this transaction ends.
pub fn take_alone(edit tx: Tx) {
  _ = tx.one<Text>("select pg_advisory_xact_lock({lock_id})::text")
}

// The same, but those who share a turn don't wait for each other.
pub fn share(edit tx: Tx) {
  _ = tx.one<Text>("select pg_advisory_xact_lock_shared({lock_id})::text")
}

// ## In this copy of the server

// A write holds a connection while it waits for its turn. This leaves half of the 16 for readers.
const max_writers = 8

// The usual order of a request's steps, but that writes queue before they take a connection.
pub data WritesQueue { max_body: Size }

pub WritesQueue is http.Order<Text> {
  fn answer(self, edit arrived: http.Arrived<Text>, steps: http.OrderSteps<Text>) -> http.Response {
    arrived.require_path()
    route = arrived.require_route()
    if not route.writes { return arrived.run(steps, route) }

    // A stranger or a slow sender mustn't hold a place. `run` refuses a bad body, after the role.
    arrived.require_caller()
    arrived.read_body(steps, @max_body) catch _ {}
    slots.run_when_free("writers", () => max_writers, 30s, () => arrived.run(steps, route))
      else fail error.with_retry_after(error.new(503, "Too many writes are waiting."), 1s)
  }
}
