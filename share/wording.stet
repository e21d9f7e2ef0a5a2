// This goes wherever an orchestra is told the day on which its marks are due to be erased.
pub const may_go_sooner = "The set may be sent sooner, unless the marks are protected."

// Two works can share a title, so this is how a sentence or a label names one.
pub fn work_name(title: Str, composer: Str) -> Text { "{title} ({composer})" }
