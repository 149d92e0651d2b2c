// The order in which events are delivered: by time, and then by the declared rule for ties.

// A time on the simulated clock, or a length of time. The user decides how long a tick is.
pub type Ticks = Int where 0 <= it

// A position in the sequence. A core's rank is its position under the tie rule, and 0 wins.
pub data Place { time: Ticks, rank: Size }

Place is Ordered
