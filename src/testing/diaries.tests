// Diaries for the tests that need no server.
import ../diary { Booking, Diary, Marks }
import ./days { on, terms }

pub fn marked(orchestra: Str, keep: Str? = none, made: Str = "01-10") -> Diary {
  Diary { marks: Marks { orchestra, made_on: on(made), kept_until: keep.map(day => on(day)) } }
}

// The loan's id is its first day.
pub fn booked(diary: Diary, orchestra: Str, from: Str, until: Str, keep: Str? = none) -> Diary {
  diary.book(from, Booking { orchestra, terms: terms(from, until, keep) }, on("03-01"))
}

// Brno's marks were to be kept until 30 November, and Zlín's loan is "06-01".
pub fn let_go_for_june(start: Diary = marked("brno", keep: "11-30")) -> Diary {
  start.let_go("06-01", Booking { orchestra: "zlin", terms: terms("06-01", "06-10") }, on("03-01"))
}
