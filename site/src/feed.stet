// A used sheet on its way off the table, as the next one slides on behind it.
import ./bench { Bench }
import ./curves { ramp }

const seconds_to_feed = 0.7

pub data Feed { used: Bench, seconds: F64 = 0.0 }

// From 0 while the used sheet is still in the middle, to 1 when the new one is.
pub fn Feed.progress(self) -> F64 { ramp(@seconds, 0.0, seconds_to_feed) }

pub fn Feed.is_over(self) -> Bool { @seconds >= seconds_to_feed }
