// A dissolve, as both the flat list and the layers have it.

// For the first `length` frames of an event, `outgoing` plays too, and fades away. `S` is what the
// list's events play.
pub data Dissolve<S> { outgoing: S, length: Int }
