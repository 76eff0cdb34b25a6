// The route by which the jury mends the name of a runner whose chip has been read.
import error
import format { Flat }
import json { Json }
import server/http { Created, Reply, Request, Response, SignedIn }
import server/verbs { Verbs }
import ./hearings { Hearing }
import ./rulings { Reason, RulingView }
import ./runs { Rename }
import ./state { database, Entry, max_renames, Name }

pub fn add_routes(edit router: http.Router<Text>) { router.write("POST /entries/:id/renames", add) }

data NewRename is Json { name: Name, reason: Reason }
pub data RenameView is Json { from: Text, to: Text, ruling: Flat<RulingView> }

pub fn view(rename: Rename) -> RenameView {
  RenameView { from: rename.from, to: rename.to, ruling: rename.ruling.view() }
}

fn add(caller: SignedIn<Text>, request: Request, id: Str, new: NewRename) -> Response {
  database.write(request, caller, (state, tx) => {
    var hearing = hearings.open(state, tx, id) else fail error.conflict(
      "This runner's chip hasn't been read. An organizer can change their name.",
      code: "no_download",
    )

    if hearing.run.renames.size >= max_renames {
      fail error.conflict(
        "The jury can rename a runner {max_renames} times.",
        code: "too_many_renames",
      )
    }

    Hearing { juror, entry, .. } = hearing
    rename = Rename { from: entry.name, to: new.name, ruling: juror.ruling(new.reason, tx.now) }
    state.entries.put(juror.key(id), Entry { ..entry, name: new.name })
    hearing.run.record_rename(rename)
    hearing.close(edit state, edit tx, request)
    Created(view(rename)).respond()
  })
}
