// The picture that's printed on a shirt.
import calls { Seen }
import server/backend { After, Request, Tx, User }
import server/backend_uploads { SavedFile }
import server/http
import ./access
import ./state { Artwork, Run, State, database }

export mutation upload(
  user: User,
  id: Text,
  picture: calls.Upload<5_000_000>,
) -> After<NewArtwork, ()> {
  // This keeps a member's file from reaching the disk at all.
  access.check_may_upload(user)
  After(NewArtwork { run_id: id, picture })
}

data NewArtwork { run_id: Text, picture: calls.Upload<5_000_000> }

NewArtwork is backend_uploads.Change {
  fn save(self, user: User, edit db: State, edit tx: Tx, file: SavedFile) {
    run = access.run_to_manage(db, user, @run_id)
    if not file.is_picture() {
      fail calls.invalid("Choose a PNG, JPEG, GIF or WebP picture.")
    }

    db.runs.put(@run_id, Run { ..run, artwork: Artwork { version: tx.new_id(), file } })
  }
}

export mutation remove(user: User, edit db: State, id: Text, seen_version: Seen<Text?>) {
  run = access.run_to_manage(db, user, id)
  seen_version.check_unchanged(run.artwork?.version)
  db.runs.put(id, Run { ..run, artwork: none })
}

pub fn send(caller: http.SignedIn<Text>, edit out: http.Stream, request: Request, id: Str) {
  folder = database.upload_folder()
  backend_uploads.send(request, caller, database.state(), folder, edit out, (db, user) => {
    access.run(db, user, id).artwork?.file else fail calls.not_found()
  })
}
