// Calls that are made at the same time have to come out as they would one after another.
import random
import server/scenarios { Reply }
import ../share/setup { Supply }
import ./main { play }
import ./model { Model, Person, Turn, draw_pause, small_match }
import ./scenes { Lags, at_once, q }
import ./served { everyone, explains_reply, explains_view, open_shop, pass_minutes, take_turn }
import ./shop_view { ShopView }

with scenarios

const orders = [[0, 1, 2], [0, 2, 1], [1, 0, 2], [1, 2, 0], [2, 0, 1], [2, 1, 0]]

// Returns the model after these turns, in an order that gives their replies and the host's view.
fn explained(model: Model, turns: [Turn], replies: [Reply], view: ShopView?) -> Model {
  for order in orders {
    var ending = copy model, fits = true
    for at in order {
      fits = fits and explains_reply(ending, turns[at], replies[at])
      ending.take_turn(turns[at])
    }

    if fits and explains_view(ending, :ann, view) { return ending }
  }

  panic("no order of the calls explains what happened")
}

test "whatever three calls race, some order of them explains all that happens" (seed: u32) {
  set_time_limit(2m)
  play(() => {
    var rng = random.new(seed), model = if seed % 2 == 0 { Model {} } else { small_match() }
    var shop = open_shop(everyone(), model)
    simulate(only: [], () => {
      for _ in 0..15 {
        pass_minutes(edit model, draw_pause(edit rng))
        turns = List.filled_by(3, _ => model.draw_turn(edit rng))
        lags: Lags = if rng.below(2) == 0 {
          [0, 0, 0]
        } else {
          [rng.below(13), rng.below(13), rng.below(13)]
        }

        replies = at_once(lags, i => shop.post(turns[i]))
        model = explained(model, turns, replies, shop.view(:ann))
      }
    })
  })
}

// Each race follows the turns before it. In each, who comes first changes the result.
table Race           | before: List<Turn>     | turns: List<Turn> {
  for_the_only_q     | [starting]             | [quoin(:ann), quoin(:bo), quad(:cy)]
  for_a_freed_q      | [starting, quoin(:bo)] | [printing, quad(:bo), quad(:cy)]
  for_an_added_q     | [starting, quoin(:bo)] | [supplying_q(2), quad(:bo), quad(:cy)]
  against_a_cut      | [starting]             | [supplying_q(0), quoin(:bo), printing]
  for_a_late_supply  | [starting]             | [supplying_q(3), calling_time, turning]
  for_a_new_word     | [starting]             | [types(:ann), types(:bo), types(:cy)]
  for_the_allowance  | [starting, long(:bo)]  | [printing, types(:bo), quoin(:bo)]
  for_the_last_line  | all_but_one_line       | [types(:ann), types(:cy), calling_time]
  against_the_clock  | [starting]             | [calling_time, quoin(:bo), deleting]
  against_the_start  | []                     | [starting, quoin(:bo), deleting]
  against_a_removal  | [starting]             | [removing_bo, quoin(:bo), joining(:bo)]
  against_a_new_code | [leaving(:bo)]         | [replacing_code, joining(:bo), starting]
  against_the_finish | one_line_without_cy    | [calling_time, printing, joining(:cy)]
  for_the_share      | all_shares_but_cys     | [long(:bo, 0), leaving(:cy), joining(:cy)]
  for_a_larger_share | []                     | [leaving(:bo), starting, joining(:bo)]
  against_a_new_page | first_page_closed      | [printing, turning, on_page_two(quoin(:bo))]
  against_the_end    | first_page_done        | [turning, ending_match, deleting]
}

fn Race.first_model(self) -> Model {
  if self is :for_the_share | :for_a_larger_share | :against_a_new_page | :against_the_end
      | :for_a_late_supply {
    small_match()
  } else {
    Model {}
  }
}

const starting = Turn { by: :ann, move: :start }
const printing = Turn { by: :ann, move: :print(1) }
const calling_time = Turn { by: :ann, move: :call_time }
const turning = Turn { by: :ann, move: :start, page: 2 }
const ending_match = Turn { by: :ann, move: :end_match }
const deleting = Turn { by: :ann, move: :delete }
const removing_bo = Turn { by: :ann, move: :remove(:bo) }
const replacing_code = Turn { by: :ann, move: :replace_code }
const all_but_one_line: List<Turn> = [starting, long(:bo), printing, long(:bo, 0), quoin(:cy)]
const one_line_without_cy: List<Turn> = [starting, long(:bo), leaving(:cy)]
const all_shares_but_cys: List<Turn> = [starting, long(:bo), printing, quoin(:ann)]
const first_page_closed: List<Turn> = [starting, long(:bo), calling_time]
const first_page_done: List<Turn> = [starting, calling_time]

fn on_page_two(turn: Turn) -> Turn { Turn { ..turn, page: 2 } }
fn supplying_q(supply: Supply) -> Turn { Turn { by: :ann, move: :change_supply(q, supply) } }
fn joining(by: Person) -> Turn { Turn { by, move: :join(0) } }
fn leaving(by: Person) -> Turn { Turn { by, move: :leave } }
fn quoin(by: Person) -> Turn { Turn { by, move: :set_line(["quoin", "ink", "mat"], 64) } }
fn types(by: Person) -> Turn { Turn { by, move: :set_line(["type", "type", "type"], 24) } }
fn quad(by: Person) -> Turn { Turn { by, move: :set_line(["quad", "type", "type"], 48) } }

fn long(by: Person, points: Int = 196) -> Turn {
  Turn { by, move: :set_line(["letterpressmen"], points) }
}

test "rival calls, sent in each order, end in just the ways that the rules allow" {
  race = each(Race.all)
  play(() => {
    clients = everyone()
    var allowed = List<Model>(), reached = List<Model>()
    for order in orders {
      var model = race.first_model()
      var shop = open_shop(clients, model)
      for turn in race.before {
        expect model.reasons_against(turn).is_empty()
        take_turn(edit shop, edit model, turn)
      }

      // All three arrive before the first has been saved.
      var lags: Lags = [0, 0, 0]
      for place, at in order { lags[at] = place * 2 }
      replies = at_once(lags, i => shop.post(race.turns[i]))
      reached.push(explained(model, race.turns, replies, shop.view(:ann)))

      for at in order { model.take_turn(race.turns[at]) }
      allowed.push(model)
    }

    expect allowed.any(ending => ending != allowed[0])
    expect allowed.all(ending => reached.has(ending))
  })
}
