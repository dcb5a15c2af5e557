// How the organizer puts a picture on the shirt.
import calls
import icons { Icon }
import uploads
import ../../src/artwork
import ../../src/runs { ShownRun }

action upload(run_id: Text, file: File) {
  queue if running

  _ = await uploads.send(file, () => await Server.artwork.upload(run_id, file))
}

pub view ArtworkButtons(run: ShownRun) {
  live removal = calls.deciding_on(run.artwork_version)

  <div class="row screen-only">
    <uploads.FileButton
      accept="image/*"
      multiple={false}
      on.files={for file in value { upload(run.id, file) }}
    >
      <Icon name={icons.image_up}/>
      if run.artwork_version is none { "Add artwork" } else { "Replace the artwork" }
    </uploads.FileButton>
    if run.artwork_version is not none {
      <button class="ghost" on.click={await Server.artwork.remove(run.id, @removal.seen)}>
        "Remove it"
      </button>
    }
    <uploads.UploadList/>
  </div>
}
