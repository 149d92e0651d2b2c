// A flower auction with a falling price. Each buyer's button is wired to one of four cores, which
// are sometimes busy with other work. A watchdog takes one offline if it stops. A tick is a
// microsecond.

import firstpress { Delivery, Layer, Reading, Results, Ticks }

const core_count = 4
const depth = 3
const ticks_per_lot = 2000
const ticks_per_duty = 5
const ticks_per_reading = 500
const opening_cents = 300
const ticks_per_cent = 10

table Buyer | core: Int {
  anke      | 0
  bram      | 1
  cees      | 2
  daan      | 3
}

// The selling of one lot, which gets a layer of its own.
data Sale { title: Text, presses: List<(Ticks, Buyer)>, busy_until: [Ticks; core_count] }

const sales: List<Sale> = [
  Sale {
    title: "Tulips: one press, and three idle cores to prod",
    presses: [(402, :cees)],
    busy_until: [0, 0, 0, 0],
  },
  Sale {
    title: "Roses: the first press is on a core that's busy until 900",
    presses: [(300, :bram), (312, :daan), (340, :anke)],
    busy_until: [0, 900, 0, 0],
  },
  Sale {
    title: "Peonies: a tie, which the lowest core wins",
    presses: [(250, :daan), (250, :bram)],
    busy_until: [0, 260, 0, 0],
  },
  Sale {
    title: "Lilies: a button chatters on a core that's busy until 700",
    presses: [
      (500, :cees),
      (502, :cees),
      (504, :cees),
      (505, :anke),
      (506, :cees),
      (508, :cees),
      (530, :daan),
    ],
    busy_until: [0, 0, 700, 0],
  },
  Sale {
    title: "Freesias: core 1 has stopped, and the watchdog takes it offline at 1000",
    presses: [(310, :daan), (320, :bram), (345, :anke), (1200, :bram), (1300, :cees)],
    busy_until: [0, ticks_per_lot, 0, 0],
  },
]

fn sell(sale: Sale) -> (List<Delivery<Buyer>>, Results) {
  var layer = Layer<Buyer, Buyer>.new(core_count, depth, :lowest_core_first)
  var busy_until = sale.busy_until, received = List<Delivery<Buyer>>()
  var last_reading: Reading? = none
  for now in 0..ticks_per_lot {
    layer.advance_to(now)
    for (time, buyer) in sale.presses {
      if time == now { layer.capture(buyer.core, buyer) }
    }

    for core in 0..core_count {
      if now < busy_until[core] { continue }
      match layer.duty(core) {
        :prodded => layer.publish(core)
        :process(offer) => layer.finish(offer, offer.raw)
        :await_tick | :idle => {}
      }

      busy_until[core] = now + ticks_per_duty
    }

    if now % ticks_per_reading == 0 {
      reading = layer.reading()
      if reading == last_reading and reading is some(stuck) { layer.take_offline(stuck.core) }
      last_reading = reading
    }

    while layer.receive() is some(delivery) { received.push(delivery) }
  }

  (received, layer.results)
}

fn describe(delivery: Delivery<Buyer>) -> Text {
  match delivery {
    :event(event) => "{event.captured_at}  {event.value}, processed at {event.processed_at}, held for {event.ordering_delay()}"
    :gap(gap) => {
      cause = if gap.lost_offline > 0 { " ({gap.lost_offline} to being offline)" } else { "" }
      "{gap.first_at}  GAP: core {gap.core} lost {gap.lost}{cause}, the last at {gap.last_at}"
    }
  }
}

fn verdict(received: [Delivery<Buyer>]) -> Text {
  match received {
    [] => "Not sold."
    [:gap(_), ..] => "The first press was lost, so the lot has to be offered again."
    [:event(first), ..] =>
      "Sold to {first.value} for {opening_cents - first.captured_at / ticks_per_cent} cents."
  }
}

fn main() {
  for sale in sales {
    (received, results) = sell(sale)
    Console.print(sale.title)
    for delivery in received { Console.print("  {describe(delivery)}") }
    Console.print("  {verdict(received)} Delay added by ordering: {results.ordering}.\n")
  }
}
