// The works that the library hires out.
import calls { Edit }
import fields
import server/backend { Staff, Tx, User }
import ./access { Viewer }
import ./ids
import ./masked
import ./state { Name, Note, State }

// This is what a form sends. It's kept apart from the saved type.
pub data WorkDetails { composer: Name, title: Name, edition: Note = "", scoring: Note = "" }

fn WorkDetails.new(work: state.Work) -> WorkDetails {
  state.Work { composer, title, edition, scoring } = work
  WorkDetails { composer, title, edition, scoring }
}

fn WorkDetails.to_save(self) -> state.Work {
  state.Work { composer: @composer, title: @title, edition: @edition, scoring: @scoring }
}

pub data ListedWork { key id: Text, details: WorkDetails, set_count: Int, has_own_marks: Bool }
pub ListedWork is fields.Fields

export query list(user: User, db: State) -> List<ListedWork> {
  viewer = access.viewer(db, user)
  db.works.all().keys().map(id => listed(db, viewer, id))
}

fn listed(db: State, viewer: Viewer, id: Str) -> ListedWork {
  orchestra = viewer.orchestra else ids.no_orchestra
  diaries = db.sets_of(id).map(set => masked.open(db, viewer, orchestra, set))
  ListedWork {
    id,
    details: WorkDetails(access.work(db, viewer, id)),
    set_count: diaries.count(diary => diary.is_in_stock()),
    has_own_marks: diaries.any(diary => diary.own_marks() is not none),
  }
}

export query one(user: User, db: State, id: Text) -> WorkDetails {
  WorkDetails(access.work(db, access.viewer(db, user), id))
}

export mutation add(_: Staff, edit db: State, edit tx: Tx, details: WorkDetails) -> Text {
  id = tx.new_id()
  db.works.insert(id, details.to_save())
  id
}

export mutation update(
  staff: Staff,
  edit db: State,
  id: Text,
  change: Edit<WorkDetails>,
) -> WorkDetails {
  details = change.over(WorkDetails(access.work(db, access.librarian(staff), id)))
  db.works.put(id, details.to_save())
  details
}
