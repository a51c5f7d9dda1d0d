import server/access_test { Customer }
import server/scenarios { TestClient, anonymous }
import server/two_worlds
import ../share/plan { Plan, small_plan }
import ./account { joined, signed_in }
import ./main { play }
import ./people { invited }
import ./press
import ./scenes { Table, code_of, id_of, quad_line, quoin_line, take_seat, three_playing }
import ./seats
import ./shops

// This fails if a user can see or change what's another's, or use what's only for staff. It finds
// each export by itself. What the app is meant to share is listed here.
test "each route keeps users apart" with scenarios {
  set_time_limit(5m)
  access_test.run(play, set_up_users, [
    :shared("/_calls/account/join"),
    :shared("/_calls/reset/*"),
    // A code works for whoever has it.
    :shared_input("/_calls/seats/invitation", "code"),
    :shared_input("/_calls/seats/join", "code"),
    :grants_access("/_calls/seats/join"),
  ])
}

// The test above lets a `:shared` route send anything. This one plays a scene twice, changing only
// a secret, and fails if any route then sends an outsider something different. Copy it for each
// thing that your app hides, such as a private title or a bid.
test "only staff can tell what a member's email address is" with scenarios {
  set_time_limit(5m)
  two_worlds.run(play, worlds => {
    (admin, (bo, _)) = (signed_in("admin"), invited("bo"))
    _ = worlds.secretly_either(
      owner: admin,
      outsiders: [bo, anonymous()],
      () => admin.post_call(Server.people.invite("Ann", "ann@example.com", :member)),
      () => admin.post_call(Server.people.invite("Ann", "amy@example.com", :member)),
    )
    play_alone(bo)
  })
}

// The outsiders are given every word in the scene, including the code, so they could simply join.
test "nobody outside a shop can tell what's set there, even an admin" with scenarios {
  set_time_limit(5m)
  two_worlds.run(
    play,
    worlds => {
      (Table { id, bo, .. }, mal) = (three_playing(), joined("mal"))
      _ = worlds.secretly(
        owner: bo,
        outsiders: [copy mal, signed_in("admin"), anonymous()],
        () => bo.post_call(quoin_line(id)),
      )
      play_alone(mal)
      _ = mal.post_call(quad_line(id))
      _ = mal.post_call(Server.press.print(id, 1, 1))
      _ = mal.post_call(Server.press.change_supply(id, 1, 16, 0))
      _ = mal.post_call(Server.press.end_match(id, 1))
      _ = mal.post_call(Server.press.may_print(id, 1, 1))
      _ = invited("di")  // so that the test learns how to call reset.set_password
    },
    except: ["POST /_calls/seats/join"],
  )
}

// This shows the tests a call that works for each move.
fn play_alone(host: TestClient) {
  id = host.send(Server.shops.open(Plan { ..small_plan(), page_count: 2 }))
  host.send(Server.press.start(id, 1))
  host.send(quad_line(id))
  host.send(Server.press.change_supply(id, 1, 0, 5))
  host.send(Server.press.print(id, 1, 1))
  host.send(Server.press.call_time(id, 1))
  host.send(Server.press.end_match(id, 1))
}

// List what a lower role may use after `except`, so that a route that's added later is refused too.
const only_for_admins = """
  /_calls/people/* except /_calls/people/list /_calls/people/invite /_calls/people/withdraw
  /_calls/people/set_disabled
  """

// Printing is here because no line in this test has waited five minutes.
const only_for_hosts = """
  /_calls/seats/dismiss /_calls/seats/replace_code /_calls/shops/change_plan /_calls/shops/delete
  /_calls/press/* except /_calls/press/set_line /_calls/press/may_print /_calls/press/has_come
  """

// This is called for each of two users, on one server. If the test can't make an export work, it
// prints a line to add here, and a release waits for that.
fn set_up_users(name: Str) -> Customer {
  (user, signed_out, admin) = (joined(name), joined("old-{name}"), signed_in("admin"))
  expect signed_out.post("/_calls/sign_out", "").status() == 204
  ((clerk, _), (leaver, leaver_id)) =
    (invited("clerk-{name}", :staff), invited("left-{name}", :staff))
  (printer, id) = (joined("printer-{name}"), user.send(Server.shops.open(small_plan(name))))
  _ = printer.send(Server.seats.invitation(code_of(user, id)))
  spare = joined("spare-{name}")
  for newcomer in [copy printer, copy leaver, copy spare] { take_seat(newcomer, user, id) }
  dismissal = user.new_call(Server.seats.dismiss(id, id_of("spare-{name}", user, id)))
  user.send(Server.press.start(id, 1))
  printer.send(Server.press.set_line(id, 1, ["type", "type", "type"], 24))
  printer.send(Server.press.set_line(id, 1, ["type", "type", "type"], 0))
  user.send(Server.press.print(id, 1, 1))
  play_alone(user)
  Customer {
    people: [user, copy printer],
    staff: [copy admin, copy clerk],
    staff_only: ["/_calls/people/*"],
    refused: [
      (signed_out, "/_calls/account/my_name"),
      (clerk, only_for_admins),
      (copy printer, only_for_hosts),
    ],
    leavers: [
      (leaver, admin.new_call(Server.people.set_disabled(leaver_id, true))),
      (spare, dismissal),
    ],
  }
}
