// This goes wherever an orchestra is told the day on which its marks are due to be erased.
pub const may_go_sooner = "The set may be sent sooner, unless the marks are protected."
