// Runs generated steps on the server and on a plain model, which calls none of the server's code.
// The model has only roofing, in whole squares and whole dollars.
import keys
import server/scenarios { Reply, kill, start }
import ./money { Usd }
import ./scene { Job, open_job, parts, with_server }
import ./side { Side }

with scenarios, keys.Keys, KeyChecks = scene.server_keys()

type Few = Int where 1 <= it <= 3
type Slope = north | south

// What each task is worth of 100 dollars of the line's price.
table Work | code: Str          | tear_off: Int | underlayment: Int | shingles: Int {
  roof     | "roof-replacement" | 20            | 10                | 70
  removal  | "tear-off"         | 100           | 0                 | 0
  covering | "shingles"         | 0             | 0                 | 100
}

fn Work.worth(self, task: Int) -> Int { [@tear_off, @underlayment, @shingles][task] }

data Item { side: Side, ref: Few, slope: Slope, work: Work, squares: Few, hundreds: Few }

type Step =
  | list(Item, Bool)  // It's sent in square feet if that's true.
  | withdraw(Side, Few)
  | offer(Side, Slope, Few)
  | agree(Slope, Few)
  | invoice(Slope, Few)
  | credit(Slope, Few)
  | crash

type Steps = List<Step> where it.size <= 24

data Deal { offers: [Int?; 2] = [none, none], covered: List<Int> = [], invoiced: Int = 0 }

fn Deal.agreed(self) -> Int? {
  if @offers[0] == @offers[1] { @offers[0] } else { none }
}

data Model { items: List<Item>, deals: [Deal; 2], supplements: [Int; 2] = [0, 0] }

// How many lines one side has for a task, and their squares and dollars.
fn listed(items: [Item], side: Side, slope: Slope, task: Int) -> (Int, Int, Int) {
  own = items.filter(
    item => item.side == side and item.slope == slope and item.work.worth(task) > 0
  )
  (
    own.size,
    own.sum(item => item.squares),
    own.sum(item => item.squares * item.hundreds * item.work.worth(task)),
  )
}

// Returns false if the supplement has to be refused.
fn Model.supplement(edit self, side: Side, ref: Few, new: [Item]) -> Bool {
  after = @items.filter(item => item.side != side or item.ref != ref) + new
  var deals = copy @deals
  for slope in Slope.all {
    for task in 0..3 {
      (was, now) = (listed(@items, side, slope, task), listed(after, side, slope, task))
      if deals[Int(slope)].covered.has(task) and now.0 > 1 and now.0 > was.0 { return false }
      if was.1 != now.1 or was.2 != now.2 { deals[Int(slope)].offers = [none, none] }
    }
  }

  @items = after
  @deals = deals
  @supplements[Int(side)] += 1
  true
}

fn Model.offer(edit self, side: Side, slope: Slope, dollars: Int) -> Bool {
  present = [0, 1, 2].filter(task => Side.all.any(each => listed(@items, each, slope, task).0 > 0))
  edit deal = @deals[Int(slope)]
  if deal.agreed() is some(agreed) { return agreed == dollars }
  deal.offers[Int(side)] = dollars
  if deal.agreed() is not none { deal.covered = present }
  true
}

fn Model.invoice(edit self, slope: Slope, dollars: Int) -> Bool {
  edit deal = @deals[Int(slope)]
  agreed = deal.agreed() else return false
  after = deal.invoiced + dollars
  if (dollars > 0 and after > agreed) or (dollars < 0 and after < agreed) { return false }
  deal.invoiced = after
  true
}

// The price difference is that of the two average prices, on the squares that both sides list.
fn Model.parts(self, slope: Slope) -> Text {
  var gap: Usd = 0, scope: Usd = 0, price: Usd = 0
  for task in 0..3 {
    (_, our_squares, ours) = listed(@items, :contractor, slope, task)
    (_, their_squares, theirs) = listed(@items, :insurer, slope, task)
    gap += Usd(ours - theirs)
    if our_squares == 0 or their_squares == 0 {
      scope += Usd(ours - theirs)
      continue
    }

    spread = (ours * their_squares - theirs * our_squares) * min(our_squares, their_squares)
    price += Usd(spread).div(our_squares * their_squares, :half_up)
  }

  "{gap} = {scope} + {gap - scope - price} + {price}"
}

fn words(item: Item, in_feet: Bool) -> Text {
  amounts = if in_feet {
    "{item.squares * 100} sf {item.hundreds}"
  } else {
    "{item.squares} sq {item.hundreds * 100}"
  }

  "{item.ref} {item.slope.name} {item.work.code} {amounts}"
}

fn expect_outcome(reply: Reply, is_allowed: Bool) {
  expect if is_allowed { reply.status() is 200 | 201 } else { reply.status() == 409 }
}

fn take_step(job: Job, edit model: Model, step: Step, at: Int) {
  match step {
    :list(item, in_feet) => {
      reply =
        job.supplement(item.side, model.supplements[Int(item.side)] + 1, [words(item, in_feet)])
      expect_outcome(reply, model.supplement(item.side, item.ref, [item]))
    }
    :withdraw(side, ref) => {
      reply = job.supplement(side, model.supplements[Int(side)] + 1, [], withdraw: ["{ref}"])
      if model.items.any(item => item.side == side and item.ref == ref) {
        expect_outcome(reply, model.supplement(side, ref, []))
      } else {
        expect reply.status() == 400
      }
    }
    :offer(side, slope, n) =>
      expect_outcome(job.offer(side, slope.name, Usd(n * 200)), model.offer(side, slope, n * 200))
    :agree(slope, n) => for side in Side.all {
      expect_outcome(job.offer(side, slope.name, Usd(n * 200)), model.offer(side, slope, n * 200))
    }
    :invoice(slope, n) => expect_outcome(
      job.invoice("{at}", [(slope.name, Usd(n * 200))]),
      model.invoice(slope, n * 200),
    )
    :credit(slope, n) => expect_outcome(
      job.invoice("{at}", [(slope.name, Usd(n * -200))]),
      model.invoice(slope, n * -200),
    )
    :crash => {
      kill()
      start([])
    }
  }
}

test "the server agrees with a plain model" (steps: Steps) {
  set_time_limit(5m)
  with_server(() => {
    job = open_job()
    first = Item { side: :contractor, ref: 1, slope: :north, work: :roof, squares: 2, hundreds: 2 }
    second = Item { ..first, side: :insurer, slope: :south, work: :covering }
    for item in [first, second] { _ = job.estimate(item.side, [words(item, false)]) }
    var model = Model { items: [first, second], deals: [Deal {}, Deal {}] }
    for at, step in steps {
      take_step(job, edit model, step, at)
      for slope in Slope.all {
        (shown, deal) = (job.group(slope.name), model.deals[Int(slope)])
        expect parts(shown, "comparison") == model.parts(slope)
        expect shown.int_at("lines.size") == model.items.count(item => item.slope == slope)
        expect (shown.text_at("standing.status") == "agreed") == (deal.agreed() is not none)
        expect shown.json_at("standing.invoiced") == "{Usd(deal.invoiced)}"
      }
    }
  })
}
