// Waiting for a time to come. The server says when it has, since this device's clock may be wrong.
// Neither view draws anything, and each needs a key that changes when its time does.
import tab
import ../../src/press

pub view Alarm(time: Moment, on.ring) {
  live has_come = Server.press.has_come(time)

  task ring {
    run while @has_come == true

    on.ring()
  }

  <RefreshAt time={time}/>
}

// Runs the screen's queries again at this time, since one that goes by the clock could otherwise
// change two seconds late. A hidden tab runs them when it's shown.
pub view RefreshAt(time: Moment) {
  task ask_when_due {
    run while tab.visible

    time_left = time - Clock.now()
    if time_left <= 0s { return }
    await sleep(time_left)
    Server.refresh()
  }
}
