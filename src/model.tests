// Plays generated steps against the real server, and compares each firm's board with a plain model
// that counts every day. This is what checks that the right rows are gathered into a Shelf.
import server/scenarios { TestClient, wait }
import ./board
import ./bookings { book }
import ./borrowing { accepting }
import ./equipment { add_type }
import ./firms { founder }
import ./lending { offering }
import ./loans
import ./main { play }
import ./requests { ask }
import ./shelf { days }
import ./stock { set_stock }

type FirmNumber = Int where 0 <= it <= 2
type TypeNumber = Int where 0 <= it <= 1
type Few = Int where 1 <= it <= 6

// `start` counts from today.
data Use { firm: FirmNumber, kind: TypeNumber, quantity: Few, start: Few, length: Few }

// A number of a request or a loan wraps around those that there are.
type Step =
  | count(firm: FirmNumber, kind: TypeNumber, owned: Few)
  | book(Use)
  | ask(Use)
  | lend(firm: FirmNumber, request: Few, quantity: Few)
  | cancel(loan: Few)
  | sleep

// Days are those of March.
data Entry { firm: Int, kind: Int, quantity: Int, first: Int, last: Int }
data Need { id: Text, entry: Entry, left: Int }
data Lent { id: Text, need: Int, entry: Entry }

data Model {
  today: Int = 1,
  owned: List<Int> = List.filled(6, 5),  // by firm and type
  booked: List<Entry> = [],
  needs: List<Need> = [],
  lent: List<Lent> = [],
}

fn Model.entry(self, it: Use) -> Entry {
  first = @today + it.start
  Entry { firm: it.firm, kind: it.kind, quantity: it.quantity, first, last: first + it.length - 1 }
}

// How many the firm could spare for this need, or 0 if it shouldn't see it.
fn Model.spare(self, firm: Int, need: Need) -> Int {
  wanted = need.entry
  if wanted.firm == firm or need.left == 0 or wanted.first <= @today { return 0 }
  var free = List.filled(32, @owned[firm * 2 + wanted.kind])
  for it in @booked.filter(it => it.firm == firm and it.kind == wanted.kind) {
    for day in it.first..=it.last { free[day] -= it.quantity }
  }

  for it in @lent.map(it => it.entry).filter(it => it.firm == firm and it.kind == wanted.kind) {
    for day in (it.first - 1)..=(it.last + 1) { free[day] -= it.quantity }
  }

  max(0, free[wanted.first - 1..=wanted.last + 1].min() else 0)
}

const firm_names: [Str] = ["Arc", "Beam", "Cue"]

data World { firms: List<TestClient>, kinds: List<Text> }

fn World.lend(self, edit model: Model, firm: Int, position: Int, quantity: Few) {
  need = copy model.needs[position]
  is_possible = quantity <= min(need.left, model.spare(firm, need))
  expect (@firms[firm].post_call(offering(need.id, quantity)).status() == 200) == is_possible
  if not is_possible { return }

  asker = @firms[need.entry.firm]
  asker.send(accepting(asker, need.id, firm_names[firm], quantity))
  id = asker.send(Server.loans.for_request(need.id)).map(it => copy it.id).max() else never
  model.needs[position].left -= quantity
  model.lent.push(Lent { id, need: position, entry: Entry { ..need.entry, firm, quantity } })
}

fn World.cancel(self, edit model: Model, position: Int) {
  loan = copy model.lent[position]
  is_possible = model.today < loan.entry.first
  reply = @firms[loan.entry.firm].post_call(Server.loans.cancel(loan.id))
  expect (reply.status() == 200) == is_possible
  if not is_possible { return }
  model.needs[loan.need].left += loan.entry.quantity
  _ = model.lent.remove(position)
}

fn World.take_step(self, edit model: Model, step: Step) {
  match step {
    :count(firm, kind, owned) => {
      set_stock(@firms[firm], @kinds[kind], owned)
      model.owned[firm * 2 + kind] = owned
    }
    :book(it) => {
      entry = model.entry(it)
      book(@firms[it.firm], @kinds[it.kind], it.quantity, days(entry.first, entry.last))
      model.booked.push(entry)
    }
    :ask(it) => {
      entry = model.entry(it)
      id = ask(@firms[it.firm], @kinds[it.kind], it.quantity, days(entry.first, entry.last))
      model.needs.push(Need { id, entry, left: it.quantity })
    }
    :lend(firm, request, quantity) if not model.needs.is_empty() =>
      @lend(edit model, firm, request % model.needs.size, quantity)
    :cancel(loan) if not model.lent.is_empty() => @cancel(edit model, loan % model.lent.size)

    // This keeps every day within March.
    :sleep if model.today < 6 => {
      wait(24h)
      model.today += 1
    }
    else => {}
  }
}

fn World.check_boards(self, model: Model) {
  for firm, client in @firms {
    shown = (client.send(Server.board.overview()) else never).partner_requests
    expected = model.needs.map(it => (copy it.id, it.left, model.spare(firm, it)))
    expect shown.map(it => (copy it.id, it.still_needed, it.spare)).sorted()
      == expected.filter(it => it.2 > 0).sorted()
    expect shown.all(it => it.most == min(it.spare, it.still_needed))
  }
}

test "each firm's board matches a plain model" (steps: [Step; 30]) with scenarios {
  set_time_limit(5m)
  play(() => {
    world = World {
      firms: [founder("ann", "Arc"), founder("bo", "Beam"), founder("cy", "Cue")],
      kinds: [add_type("Spot"), add_type("Wash")],
    }

    for client in world.firms {
      for kind in world.kinds { set_stock(client, kind, 5) }
    }

    var model = Model {}
    for step in steps {
      world.take_step(edit model, step)
      world.check_boards(model)
    }
  })
}
