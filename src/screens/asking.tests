// A question stays up while the shop changes behind it, and its answer still counts.
import test_tabs { css }
import server/scenarios { wait }
import ../../share/plan { Plan, small_plan }
import ../main { play }
import ../press
import ../scenes { Table, code_of, long_line, seen_by, take_seat, three_in_lobby }
import ../seats
import ../shops

with scenarios, test_tabs

// All that happens in a shop whose page has one line. Ann's moves come from another device.
type Event = bo_leaves | bo_returns | match_starts | cy_leaves | page_fills | match_ends

fn bring_about(table: Table, event: Event) {
  Table { id, ann, bo, cy } = table
  match event {
    :bo_leaves => bo.send(Server.seats.leave(id))
    :bo_returns => take_seat(bo, ann, id)
    :match_starts => ann.send(Server.press.start(id, 1))
    :cy_leaves => cy.send(Server.seats.leave(id))
    :page_fills => bo.send(long_line(id))
    :match_ends => ann.send(Server.press.print(id, 1, 1))
  }
}

// Each is asked just before its event, and isn't answered until the match has ended.
table Question    | before: Event | presses: List<Text> {
  remove_in_lobby | :bo_leaves    | ["Remove bo"]
  remove_in_play  | :cy_leaves    | ["Printers", "Remove cy"]
  code_in_lobby   | :bo_leaves    | ["New code"]
  code_in_play    | :cy_leaves    | ["Printers", "New code"]
  call_time       | :cy_leaves    | ["More", "End the game early"]
  delete          | :bo_leaves    | ["More", "Delete this shop"]
  leave           | :match_starts | ["More", "Leave this shop"]
}

test "whatever happens in a shop, a question stays up, and agreeing does what it said" {
  question = each(Question.all)
  play(() => {
    table = three_in_lobby(Plan { ..small_plan(), page_length: 1 })
    Table { id, ann, bo, .. } = table
    for event in Event.all[..Int(question.before)] { bring_about(table, event) }
    asked = if question is :leave { bo } else { ann }
    (tab, old_code) = (asked.open_tab("/shops/{id}"), code_of(ann, id))
    for target in question.presses { tab.click(target) }

    wording = tab.name_of(css("dialog.confirm"))
    for event in Event.all[Int(question.before)..] {
      bring_about(table, event)
      wait(2s)
      expect tab.count(css("dialog.confirm")) == 1 and tab.name_of(css("dialog.confirm")) == wording
    }

    tab.click(css("dialog.confirm :is(.danger, .primary)"))
    expect tab.count(css("dialog.confirm")) == 0 and not tab.screen().contains("This page changed")
    expect ann.send(Server.shops.mine()).is_empty() == (question is :delete)
    expect bo.send(Server.shops.mine()).is_empty()
      == (question is :remove_in_lobby | :delete | :leave)
    if question is not :delete {
      expect (code_of(ann, id) == old_code) == (question is :call_time | :leave)
    }
  })
}

test "a removal that's declined changes nothing, and can be asked for again" {
  play(() => {
    Table { id, ann, .. } = three_in_lobby()
    (tab, before) = (ann.open_tab("/"), seen_by(ann, id))
    for target in [css("a.card"), "Remove bo"] { tab.click(target) }
    match each("Cancel", "escape", "Back") {
      "Cancel" => tab.click("Cancel")
      "escape" => tab.press("escape")
      else => {
        tab.back()
        tab.forward()
      }
    }

    expect tab.count(css("dialog.confirm")) == 0 and seen_by(ann, id) == before
    for target in ["Remove bo", css("dialog.confirm .danger")] { tab.click(target) }
    expect tab.texts(css(".roster .name")) == ["ann (you)", "cy"]
  })
}
