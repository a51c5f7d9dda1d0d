import server/scenarios { TestClient, anonymous }
import ../share/plan { small_plan }
import ./account { joined }
import ./main { play }
import ./shop_view
import ./shops

pub fn code_of(member: TestClient, id: Str) -> Text { member.send(Server.shop_view.get(id)).code }

pub fn take_seat(newcomer: TestClient, host: TestClient, id: Str) {
  expect newcomer.send(Server.seats.join(code_of(host, id))) == id
}

test "a code lets someone in however it's typed, and a wrong one doesn't" with scenarios {
  play(() => {
    (ann, bo) = (joined("ann"), joined("bo"))
    id = ann.send(Server.shops.open(small_plan()))
    code = code_of(ann, id)
    expect bo.send(Server.seats.join(each("", "AAAAA-AAAAA", id))) fails e
      and e.message.starts_with("No shop has that code.")
    expect anonymous().send(Server.seats.join(code)) fails e and e.kind is :signed_out
    expect bo.send(Server.seats.join(code.lower_ascii().replace("-", " "))) == id
  })
}

test "a host who follows their own invitation is still the host" with scenarios {
  play(() => {
    ann = joined("ann")
    take_seat(ann, ann, ann.send(Server.shops.open(small_plan())))
    expect ann.send(Server.shops.mine())[0].is_host
  })
}
