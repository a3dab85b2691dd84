// Brings the dawn to markets whose time is up, and clears away the ones that are done with.
import tasks
import server/rules
import ./dice { Dice }
import ./names { Name }
import ./state { database }

pub fn run() {
  var pause = 1s
  while tasks.sleep(pause) is :woke {
    pause = 1s
    for name in database.state().overdue(Clock.now()) {
      // One market's trouble mustn't stop the others. It stays overdue, and is tried again.
      tasks.isolated(() => move_on(name)) catch e {
        if tasks.is_canceled() { return }
        Log.line("can't move market {name} on: {e}")
        pause = 10s
      }
    }
  }
}

fn move_on(name: Name) {
  database.change(rules.no_caller(), (state, tx) => {
    var dice = Dice()
    state.keep_time(name, tx.now, edit dice)
  })
}
