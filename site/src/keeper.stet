// Keeps the picture in the browser, so that it's still there after a reload.
import router
import widgets/toasts
import ./art/sampler
import ./demo
import ./rules/archive
import ./rules/picture { Picture }
import ./studio

const storage_key = "picture"

// If storage couldn't be read, a picture may be in it all the same, and mustn't be replaced.
var may_save = false
var has_warned = false

var kept_revision = 0

// This draws nothing, and does its work for as long as it's on the page.
pub view Keeper() {
  task restore_once { await restore() }

  task keep_each_change {
    var tried_revision = 0
    loop {
      await until studio.revision != tried_revision

      // Changes that come close together are saved together.
      await sleep(400ms)
      tried_revision = studio.revision
      await keep()
    }
  }

  task guard_unsaved_work {
    run while studio.revision != @kept_revision or not studio.chores.is_empty()

    await router.ask_before_leaving("Your latest changes haven't been kept. Leave anyway?")
  }
}

fn restore() {
  match await Storage.get_file(storage_key) {
    :found(file) => await restore_from(file)
    :missing => begin_afresh(may_save: true)
    :failed(_) => begin_afresh(may_save: false)
  }
}

fn restore_from(file: File) {
  bytes = await Files.read_bytes(file) else return begin_afresh(may_save: false)
  if archive.decode(bytes) is some(picture) {
    @may_save = true
    studio.open(picture)
  } else {
    toasts.show("The picture that was kept here is damaged, so this is a new one.", kind: :warning)
    begin_afresh(may_save: true)
  }
}

fn begin_afresh(may_save: Bool = true) {
  @may_save = may_save
  studio.open(sampler.picture())
  demo.play()
}

fn keep() {
  revision = studio.revision
  is_saved = @may_save and await save(studio.finished_picture())
  if is_saved { @kept_revision = revision }
  if not is_saved and not @has_warned {
    toasts.show("This browser won't keep your picture. Download it before you go.", kind: :warning)
  }

  @has_warned = not is_saved
}

fn save(picture: Picture) -> Bool {
  file = Files.from_bytes(storage_key, "application/octet-stream", archive.encode(picture))
  await Storage.set_file(storage_key, file)
}
