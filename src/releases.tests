// Starts the server on a study that an earlier release saved.
import sql
import server/db
import server/scenarios { anonymous, start, wait_for }
import server/test_db
import ./database
import ./main

// The releases before the current one, oldest first, with the migrations that each one added.
pub table Release | added: List<db.Step> {
  first           | database.first_release
  longest_life    | database.longest_life
  weighed_ages    | database.weighed_ages
  corrected_dates | database.corrected_dates
}

// Runs a scene in a study that has that release's tables, with the `saved` rows. The server isn't
// started until the scene calls `upgrade`.
pub fn with_old_study(release: Release, saved: [Sql], scene: fn()) {
  steps = Release.all[..=Int(release)].flat_map(so_far => copy so_far.added)
  test_db.run(main.main, steps, autostart: false, inserts: saved, scene)
}

// The server doesn't listen until its migrations have run.
pub fn upgrade() {
  start([])
  wait_for(1m, () => anonymous().get("/healthz").end is :status(200))
}
