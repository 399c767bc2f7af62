// Stretches of time, and the gaps between them.
import json { Json }

// A span includes its start but not its end, so back-to-back shifts meet exactly.
pub data Span { starts: Moment, ends: Moment } where starts < ends

pub Span is Json

pub fn Span.has(self, time: Moment) -> Bool { @starts <= time < @ends }

pub fn Span.length(self) -> Duration { @ends - @starts }
