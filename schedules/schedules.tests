// Runs the layer through many schedules. Each is compared with the plain model after every step,
// and is also judged against a record of the presses, which knows nothing of watermarks.

import firstpress { Delays, Delivery, Event, Layer, Offer, Opening, Reading, TieRule, TooManyLots }
import random
import ./model { Duty, Model }

type Step =
  | tick
  | receive
  | open_lot
  | capture(Int)
  | do_duty(Int)
  | begin(Int)  // The core takes its offer, if it has one, and keeps it for later.
  // This finishes the offer that was taken so many before the last, yet again if need be.
  | finish(Int)
  | publish(Int)
  | take_offline(Int)
  | bring_online(Int)

// A press's number is its position in the record, and is what its interrupt carries.
data Press {
  number: Int,
  core: Int,
  time: Int,
  rank: Int,
  lot: Int,
  is_accounted_for: Bool = false,
}

data Receipt { event: Event<Int>, time: Int }

// A watchdog's reading, and how much its core had done by then.
data Sighting { reading: Reading, time: Int, activity: Int }

type Trial {
  layer: Layer<Int, Int>,
  model: Model,
  ties: TieRule,
  ranking: List<Int>,
  presses: List<Press> = [],
  offers: List<Offer<Int>> = [],
  receipts: List<Receipt> = [],
  sightings: Map<Int, Sighting> = Map(),  // This has the latest of each core.
  lot: Int = 0,
  gap_count: Int = 0,
  lost_offline: Int = 0,
}

fn Trial.new(core_count: Size, depth: Size, ties: TieRule) -> Trial {
  layer = Layer<Int, Int>.new(core_count, depth, ties)
  ranking = if ties is :ranked(cores) { cores } else { List.filled_by(core_count, core => core) }
  Trial { layer, model: Model.new(ranking, ties is :first_captured, depth), ties, ranking }
}

fn Trial.run(edit self, step: Step) {
  match step {
    :tick => {
      @model.tick()
      @layer.advance_to(@model.now.time)
    }
    :receive => {
      next = @layer.receive()
      expect next == @model.receive()
      if next is some(delivery) { @judge(delivery) }
    }
    :open_lot => if @model.open_lot() is some(full) {
      expect @layer.open_lot() fails TooManyLots { core } and core == full
    } else {
      @lot += 1
      expect @layer.open_lot() == Opening { lot: @lot, opened_at: @model.now.time }
    }
    :capture(core) => {
      number = @presses.size
      rank = @ranking.find(core) else panic("every core is ranked")
      @presses.push(Press { number, core, time: @model.now.time, rank, lot: @lot })
      @layer.capture(core, number)
      @model.capture(core, number)
    }
    :do_duty(core) => match @layer.duty(core) {
      :prodded => @run(:publish(core))
      :process(offer) => @finish(offer)
      :await_tick | :idle => {}
    }
    :begin(core) => if @layer.duty(core) is :process(offer) { @offers.push(offer) }
    :finish(age) => if @offers.get(@offers.size - 1 - age) is some(offer) { @finish(offer) }
    :publish(core) => {
      @layer.publish(core)
      @model.publish(core)
    }
    :take_offline(core) => {
      @layer.take_offline(core)
      @model.take_offline(core)
    }
    :bring_online(core) => {
      @layer.bring_online(core)
      @model.bring_online(core)
    }
  }

  expect @layer.laggard() == @model.laggard()
  @judge_reading()
  for core in @ranking {
    expect @duty(core) == @model.duty(core)
    expect @layer.watermark(core) == @model.watermarks[core].time
    expect @layer.is_online(core) == not @model.offline.has(core)
  }
}

fn Trial.finish(edit self, offer: Offer<Int>) {
  @layer.finish(offer, -offer.raw)
  @model.finish(offer.raw, -offer.raw)
}

// Returns the layer's duty in the model's terms.
fn Trial.duty(self, core: Int) -> Duty {
  match @layer.duty(core) {
    :prodded => :prodded
    :process(offer) => :process(offer.raw)
    :await_tick => :await_tick
    :idle => :idle
  }
}

// An online core looks stuck just if it has done nothing, and an offline one only within a tick.
fn Trial.judge_reading(edit self) {
  expect @layer.reading()?.core == @layer.laggard()
  reading = @layer.reading() else return
  core = reading.core
  now = Sighting {
    reading,
    time: @model.now.time,
    activity: @model.activity.count(other => other == core),
  }

  if @sightings.get(core) is some(last) {
    expect (now.reading == last.reading)
      == (now.activity == last.activity and (@layer.is_online(core) or now.time == last.time))
  }

  @sightings[core] = now
}

// A delivery has to start with the first press that the receiver hasn't heard of.
fn Trial.judge(edit self, delivery: Delivery<Int>) {
  unheard = @presses.filter(press => not press.is_accounted_for)
  var first = unheard[0]
  if @ties is not :first_captured {
    first = unheard.sorted_by(press => (press.time, press.rank, press.number))[0]

    // No press that's yet to come can beat it.
    expect first.time < @model.now.time or first.rank == 0
  }

  match delivery {
    :event(event) => {
      expect (event.core, event.captured_at, event.value) == (first.core, first.time, -first.number)
      expect event.lot == first.lot
      @presses[first.number].is_accounted_for = true
      @receipts.push(Receipt { event, time: @model.now.time })
    }
    :gap(gap) => {
      lost = unheard.filter(press => press.core == gap.core)[..gap.lost]
      expect lost[0] == first and gap.first_at == first.time and lost.last()?.time == gap.last_at
      expect lost.all(press => press.lot == gap.lot)
      for press in lost { @presses[press.number].is_accounted_for = true }
      @gap_count += 1
      @lost_offline += gap.lost_offline
    }
  }
}

// Everything has to arrive if each core does just what it's asked to. A rule that ranks the cores
// may need one more tick.
fn Trial.settle(edit self) {
  if @ties is not :first_captured { @run(:tick) }
  while @ranking.find_where(core => @layer.duty(core) != :idle) is some(rank) {
    @run(:do_duty(@ranking[rank]))
  }

  for _ in 0..=@presses.count(press => not press.is_accounted_for) { @run(:receive) }
  expect @presses.all(press => press.is_accounted_for)
  expect @layer.results.events + @layer.results.lost == @presses.size

  results = @layer.results
  expect results.events == @receipts.size and results.gaps == @gap_count
  expect results.lost_offline == @lost_offline
  expect_summary(
    results.deferral,
    @receipts.map(receipt => receipt.event.processed_at - receipt.event.captured_at),
  )
  expect_summary(
    results.ordering,
    @receipts.map(receipt => receipt.event.released_at - receipt.event.processed_at),
  )
  expect_summary(results.pickup, @receipts.map(receipt => receipt.time - receipt.event.released_at))
}

fn expect_summary(summary: Delays, delays: [Int]) {
  expect summary.count == delays.size and summary.total == delays.sum()
  expect summary.longest == (delays.max() else 0)
}

test "random schedules, with fast, slow and stopped cores" (seed: u32) {
  var rng = random.new(seed)
  var ranking = List.filled_by(1 + rng.below(7), core => core)
  rng.shuffle(edit ranking)
  run_at_random(Trial.new(ranking.size, 1 + rng.below(4), :ranked(ranking)), edit rng)
}

test "random schedules under :first_captured" (seed: u32) {
  var rng = random.new(seed)
  core_count = 1 + rng.below(7)
  run_at_random(Trial.new(core_count, 1 + rng.below(4), :first_captured), edit rng)
}

test "random schedules in which cores go and come" (seed: u32) {
  var rng = random.new(seed)
  var ranking = List.filled_by(1 + rng.below(7), core => core)
  rng.shuffle(edit ranking)
  ties: TieRule = if rng.below(2) == 0 { :first_captured } else { :ranked(ranking) }
  run_at_random(Trial.new(ranking.size, 1 + rng.below(4), ties), edit rng, has_outages: true)
}

test "random schedules in which lots open" (seed: u32) {
  var rng = random.new(seed)
  var ranking = List.filled_by(1 + rng.below(4), core => core)
  rng.shuffle(edit ranking)
  ties: TieRule = if rng.below(2) == 0 { :first_captured } else { :ranked(ranking) }
  trial = Trial.new(ranking.size, 1 + rng.below(6), ties)
  run_at_random(trial, edit rng, has_outages: each(false, true), has_lots: true)
}

test "random schedules in which results come late or twice" (seed: u32) {
  var rng = random.new(seed)
  ties = each(TieRule.first_captured, :lowest_core_first)
  trial = Trial.new(1 + rng.below(3), 1 + rng.below(4), ties)
  run_at_random(trial, edit rng, has_outages: true, has_lots: true, has_late_results: true)
}

fn run_at_random(
  take trial: Trial,
  edit rng: random.Rng,
  has_outages: Bool = false,
  has_lots: Bool = false,
  has_late_results: Bool = false,
) {
  ranking = trial.ranking

  // Each phase gives every kind of step a new weight, which may be 0.
  for _ in 0..4 {
    var steps: List<Step> = [:tick]
    steps.grow_by(rng.below(4 * ranking.size), :receive)
    if has_lots { steps.grow_by(rng.below(4), :open_lot) }
    if has_late_results {
      for core in ranking { steps.grow_by(rng.below(4), :begin(core)) }
      for age in 0..4 { steps.grow_by(rng.below(3), :finish(age)) }
    }

    for core in ranking {
      steps.grow_by(rng.below(3), :tick)
      steps.grow_by(rng.below(3), :capture(core))
      steps.grow_by(rng.below(6), :do_duty(core))
      steps.grow_by(rng.below(2), :publish(core))
      if has_outages {
        steps.grow_by(rng.below(2), :take_offline(core))
        steps.grow_by(rng.below(3), :bring_online(core))
      }
    }

    for _ in 0..100 { trial.run(steps[rng.below(steps.size)]) }
  }

  trial.settle()
}

const small_steps: List<Step> = [
  :tick,
  :receive,
  :capture(0),
  :capture(1),
  :do_duty(0),
  :do_duty(1),
]

fn explore(take trial: Trial, steps_left: Int, has_outages: Bool = false) {
  if steps_left == 0 { return trial.settle() }
  var steps = copy small_steps
  if has_outages {
    for core in 0..2 {
      steps.push(
        if trial.layer.is_online(core) { :take_offline(core) } else { :bring_online(core) }
      )
    }
  }

  for step in steps {
    var next = trial
    next.run(step)
    explore(next, steps_left - 1, has_outages)
  }
}

test "every schedule of six steps on two cores with room for one interrupt" {
  explore(Trial.new(2, 1, :ranked([1, 0])), 6)
}

test "every such schedule under :first_captured" { explore(Trial.new(2, 1, :first_captured), 6) }

test "every schedule of five steps in which those cores may also go and come" {
  explore(Trial.new(2, 1, each(TieRule.ranked([1, 0]), :first_captured)), 5, has_outages: true)
}

// Only one core's ring is at stake here, which leaves time for longer schedules.
fn explore_lots(take trial: Trial, steps_left: Int) {
  if steps_left == 0 { return trial.settle() }
  toggle: Step = if trial.layer.is_online(0) { :take_offline(0) } else { :bring_online(0) }
  for step in [Step.open_lot, :receive, :capture(0), :do_duty(0), toggle] {
    var next = trial
    next.run(step)
    explore_lots(next, steps_left - 1)
  }
}

test "every schedule of seven steps in which lots open, and one core goes and comes" {
  explore_lots(Trial.new(1, each(1, 2), :first_captured), 7)
}
