// What changes a watchdog's reading. That has the laggard's activity, which only `record` adds to,
// and only for the acts that the table below calls progress.

part of firstpress

// What a watchdog sees of the laggard. Two readings are equal only if they name the same core, and
// it hasn't finished a press or answered a prod between them.
pub type Reading {
  pub readonly core: Int,
  activity: Int,
  offline_at: Ticks?,  // An offline core only waits for the clock, so it isn't stuck if that moves.
}

pub Reading is Equal

// The things that could pass for a sign of life in a core.
internal table Act     | is_progress: Bool {
  // A result that's discarded finishes nothing, and isn't recorded.
  finished_press       | true
  // In `tasked`, this is an answer even if a capture has cleared the prod since the task saw it.
  answered_prod        | true
  // A core's task looked for a duty and had none. It may have woken to answer a prod that a lost
  // capture has since cleared.
  found_no_duty        | true
  // This gives a core that's brought back a fresh start.
  went_offline         | true
  // The core published with no prod to answer.
  published_unprodded  | false
  // In `tasked`, a capture publishes on its core's behalf, even if that core has stopped.
  published_by_capture | false
}

// This and `publish_as` are inline so that the prover sees which callers can overflow the count.
internal inline fn Layer.record(edit self, core: Int, act: Act) {
  require 0 <= core < @core_count()

  if act.is_progress { count_one(edit @counts[core].progress) }
}

// Returns how many times the core has made progress.
internal fn Layer.activity(self, core: Int) -> Int {
  require 0 <= core < @core_count()

  @counts[core].progress
}

// Returns a watchdog's reading of the laggard, or none if there's no laggard. An online core that
// has stopped gives equal readings, whatever is captured on it.
pub fn Layer.reading(self) -> Reading? {
  claim result?.core == @laggard()

  core = try @laggard()
  Reading {
    core,
    activity: @activity(core),
    offline_at: if @is_online(core) { none } else { @now },
  }
}

// Whether this core's activity hasn't gone down, and no other's has changed.
pub spec fn Layer.only_adds_activity(self, before: Layer<Raw, Value>, core: Int) -> Bool {
  @core_count() == before.core_count() and every other in 0..@core_count() {
    @activity(other) == before.activity(other)
      or (other == core and @activity(other) > before.activity(other))
  }
}
