// Whether an orchestra's marks survive, and how long they're kept.
import calls { Edit }
import fields
import time { Date }
import extra/text_order
import server/backend { Now, Tx, User }
import ./access { Viewer }
import ./calendar
import ./masked { Survival }
import ./state { Cause, State }

pub data SetName { work: Text, composer: Text, title: Text, label: Text }

pub fn SetName.new(db: State, viewer: Viewer, set_id: Str) -> SetName {
  set = access.set(db, viewer, set_id)
  work = access.work(db, viewer, set.work)
  SetName { work: set.work, composer: work.composer, title: work.title, label: set.label }
}

pub data OwnMarks { key set: Text, name: SetName, survival: Survival }
pub data ErasedMarks { key id: Text, name: SetName, erased_on: Date, cause: Cause }
pub ErasedMarks is fields.Fields

pub data MarksReport {
  orchestra: Text,
  today: Date,
  surviving: List<OwnMarks>,
  erased: List<ErasedMarks>,
}

// The surviving marks are read from the diaries each time, so there's no copy to go stale.
export query report(user: User, db: State, now: Now, orchestra: Text? = none) -> MarksReport {
  claim if succeeds {
    every own in result.surviving { db.diary_at(own.set).marks?.orchestra == result.orchestra }
  }

  claim if succeeds {
    every set: Text {
      db.sets.row(set) is none or is_covered(set, result.surviving, db, result.orchestra)
    }
  }

  viewer = access.viewer(db, user)
  id = access.acting_for(db, viewer, orchestra)
  MarksReport {
    orchestra: id,
    today: calendar.day_at(now),
    surviving: surviving(db, viewer, id),
    erased: erased(db, viewer, id),
  }
}

fn surviving(db: State, viewer: Viewer, orchestra: Str) -> List<OwnMarks> {
  claim if succeeds {
    every own in result { db.diary_at(own.set).marks?.orchestra == orchestra }
  }

  claim if succeeds {
    every set: Text {
      db.sets.row(set) is none or is_covered(set, result, db, orchestra)
    }
  }

  var found = List<OwnMarks>()
  set_ids = db.sets.all().keys()
  for at, set in set_ids {
    invariant every done in set_ids[..at] { is_covered(done, found, db, orchestra) }

    survival = masked.open(db, viewer, orchestra, set).own_marks() else continue
    found.push(OwnMarks { set, name: SetName(db, viewer, set), survival })
  }

  text_order.sort_by(edit found, own => "{own.name.composer} {own.name.title}")
  found
}

// If the set has the orchestra's marks, it's listed with the keep date that they really have.
spec fn is_covered(set: Str, listed: [OwnMarks], db: State, orchestra: Str) -> Bool {
  marks = db.diary_at(set).marks else return true
  marks.orchestra != orchestra or any own in listed {
    own.set == set and own.survival.kept_until == marks.kept_until
  }
}

fn erased(db: State, viewer: Viewer, orchestra: Str) -> List<ErasedMarks> {
  var found = List<ErasedMarks>()
  for row in db.erasures.all().under(orchestra).reversed() {
    stored = row.value()
    state.Erasure { set, erased_on, cause } = access.open(viewer, stored) else continue
    found.push(ErasedMarks { id: row.key().1, name: SetName(db, viewer, set), erased_on, cause })
  }

  found
}

pub data Keep { until: Date? }

// Only a librarian needs to say whose marks they are.
export mutation keep(
  edit db: State,
  edit tx: Tx,
  set: Text,
  orchestra: Text?,
  change: Edit<Keep>,
) -> Keep {
  (viewer, today) = (access.writer(db, tx), calendar.day_at(tx.now))
  diary = masked.open(db, viewer, access.acting_for(db, viewer, orchestra), set)
  own = diary.own_marks() else fail calls.not_found("Those marks are no longer in the set.")
  wanted = change.over(Keep { until: own.kept_until })
  if wanted.until == own.kept_until { return wanted }

  if wanted.until is some(last_day) { calendar.check_upcoming(last_day, today, "The keep date") }
  if own.kept_until is some(promised)
      and today <= promised
      and (wanted.until is not some(day) or day < promised) {
    access.check_may_shorten(viewer)
  }

  until = if wanted.until is none { given_up(own.kept_until, today) } else { wanted.until }
  diary.keep_marks(edit db, edit tx, until)
  Keep { until }
}

// Sets are proposed by when their protection ended, so one that's given up keeps a last day.
fn given_up(kept_until: Date?, today: Date) -> Date? {
  last_day = try kept_until
  if last_day < today { last_day } else { today.plus_days(-1) else never }
}
