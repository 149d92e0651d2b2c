// A plain version of the layer, with one sorted list and no rings or tree. It calls none of the
// package's code.

import firstpress { Delivery, Event, Gap }

pub type Duty = prodded | process(Int) | await_tick | idle

// A reading of the clock, and how many presses had been captured by then.
pub data Mark { time: Int = 0, captures: Int = 0 }

// An interrupt, or a gap if `lost` isn't 0.
data Entry {
  core: Int,
  stamp: Mark,
  lot: Int,
  value: Int = 0,
  lost: Int = 0,
  lost_offline: Int = 0,
  last_at: Int = 0,
  processed_at: Int? = none,
  released_at: Int? = none,
}

fn Entry.is_deferred(self) -> Bool { @lost == 0 and @processed_at is none }

pub type Model {
  ranking: List<Int>,
  follows_capture_order: Bool,
  depth: Int,
  pub watermarks: List<Mark>,
  pub now: Mark = Mark {},
  pub offline: Set<Int> = Set(),
  // A core is added each time that it finishes a press, answers a prod, goes or comes.
  pub activity: List<Int> = [],
  lot: Int = 0,  // This counts the openings.
  entries: List<Entry> = [],
}

pub fn Model.new(ranking: [Int], follows_capture_order: Bool, depth: Int) -> Model {
  Model { ranking, follows_capture_order, depth, watermarks: List.filled(ranking.size, Mark {}) }
}

pub fn Model.tick(edit self) {
  @now.time += 1
  @release()
}

pub fn Model.capture(edit self, core: Int, value: Int) {
  stamp = @now
  @now.captures += 1
  is_offline = @offline.has(core)
  is_full = @entries.count(entry => entry.core == core and entry.lost == 0) == @depth
  if not is_offline and not is_full {
    @insert(Entry { core, stamp, lot: @lot, value })
    @release()
    return
  }

  @insert(Entry {
    core,
    stamp,
    lot: @lot,
    lost: 1,
    lost_offline: Int(is_offline),
    last_at: @now.time,
  })

  @join_gaps(core)
  @move_watermark(core)
}

// Returns the lowest core that has unreceived presses from too many lots, and then opens none.
pub fn Model.open_lot(edit self) -> Int? {
  for core in 0..@ranking.size {
    lots = Set.of(@entries.filter(entry => entry.core == core).map(entry => entry.lot))
    if lots.size > @depth { return core }
  }

  @lot += 1
  none
}

pub fn Model.take_offline(edit self, core: Int) {
  if not @offline.has(core) { @activity.push(core) }
  @offline.add(core)
  for edit entry in @entries {
    if entry.core == core and entry.is_deferred() {
      entry = Entry {
        core,
        stamp: entry.stamp,
        lot: entry.lot,
        lost: 1,
        lost_offline: 1,
        last_at: entry.stamp.time,
      }
    }
  }

  @join_gaps(core)
  @release()
}

pub fn Model.bring_online(edit self, core: Int) {
  if @offline.has(core) { @activity.push(core) }
  @offline.swap_remove(core)
}

pub fn Model.duty(self, core: Int) -> Duty {
  is_in_the_way = @is_in_the_way(core)
  is_stale = @place(core, @watermarks[core]) < @place(core, @true_watermark(core))
  if is_in_the_way and is_stale { return :prodded }
  if @first_deferred(core) is some(at) { return :process(@entries[at].value) }
  if is_in_the_way { :await_tick } else { :idle }
}

// `number` says how many presses were captured before this one.
pub fn Model.finish(edit self, number: Int, value: Int) {
  at = @entries.find_where(entry => entry.stamp.captures == number and entry.is_deferred())
    else return
  @entries[at].value = value
  @entries[at].processed_at = @now.time
  @activity.push(@entries[at].core)
  @move_watermark(@entries[at].core)
}

pub fn Model.publish(edit self, core: Int) {
  if @duty(core) is :prodded { @activity.push(core) }
  @move_watermark(core)
}

fn Model.move_watermark(edit self, core: Int) {
  @watermarks[core] = @true_watermark(core)
  @release()
}

fn Model.release(edit self) {
  for core in @offline { @watermarks[core] = @now }
  for at in 0..@entries.size {
    if @is_held(at) and not @ranking.any(other => @is_behind(other, at)) {
      @entries[at].released_at = @now.time
    }
  }
}

pub fn Model.laggard(self) -> Int? {
  in_the_way = @ranking.filter(core => @is_in_the_way(core))
  if in_the_way.is_empty() {
    return @entries.first_where(entry => entry.released_at is none)?.core
  }

  in_the_way[try in_the_way.find_min_by(core => @place(core, @watermarks[core]))]
}

pub fn Model.receive(edit self) -> Delivery<Int>? {
  released_at = try (try @entries.first()).released_at
  Entry { core, stamp, lot, value, lost, lost_offline, last_at, processed_at, .. } =
    @entries.remove(0)
  match processed_at {
    some(time) =>
      :event(Event { core, value, captured_at: stamp.time, processed_at: time, released_at, lot })
    none => :gap(Gap { core, lost, first_at: stamp.time, last_at, lost_offline, lot })
  }
}

// Makes each unbroken run of the core's losses in one lot a gap, in the place of the first.
fn Model.join_gaps(edit self, core: Int) {
  var joined = List<Entry>()
  for entry in @entries {
    if entry.core == core
        and entry.lost > 0
        and joined.find_last_where(other => other.core == core) is some(at)
        and joined[at].lost > 0
        and joined[at].lot == entry.lot {
      joined[at].lost += entry.lost
      joined[at].lost_offline += entry.lost_offline
      joined[at].last_at = entry.last_at
    } else {
      joined.push(entry)
    }
  }

  @entries = joined
}

fn Model.insert(edit self, entry: Entry) {
  at = @entries.count(other => @place(other.core, other.stamp) <= @place(entry.core, entry.stamp))
  @entries.insert(at, entry)
}

fn Model.place(self, core: Int, mark: Mark) -> (Int, Int, Int) {
  captures = if @follows_capture_order { mark.captures } else { 0 }
  (mark.time, captures, @ranking.find(core) else panic("every core is ranked"))
}

fn Model.first_deferred(self, core: Int) -> Int? {
  @entries.find_where(entry => entry.core == core and entry.is_deferred())
}

fn Model.true_watermark(self, core: Int) -> Mark {
  if @first_deferred(core) is some(at) { @entries[at].stamp } else { @now }
}

fn Model.is_held(self, at: Int) -> Bool {
  entry = @entries[at]
  entry.released_at is none and at < (@first_deferred(entry.core) else @entries.size)
}

fn Model.is_behind(self, core: Int, at: Int) -> Bool {
  @place(core, @watermarks[core]) < @place(@entries[at].core, @entries[at].stamp)
}

fn Model.is_in_the_way(self, core: Int) -> Bool {
  for at in 0..@entries.size {
    if @is_held(at) and @is_behind(core, at) { return true }
  }

  false
}
