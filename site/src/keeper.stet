// Keeps the picture in the browser, so that it's still there after a reload.
import page
import router
import widgets/dialog
import widgets/toasts
import ./art/sampler
import ./demo
import ./gesture
import ./rules/archive
import ./rules/picture { Picture }
import ./studio

const storage_key = "picture"

// Reads the picture that's kept. A test can't make the browser's own reads fail, but it can these.
pub port Shelf {
  look() within forever -> found(File) | missing | failed(Text)
}

pub data BrowserShelf {}

pub BrowserShelf is Shelf {
  fn look(self) -> Shelf.look {
    match await Storage.get_file(storage_key) {
      :found(file) => :found(file)
      :missing => :missing
      :failed(reason) => :failed(reason)
    }
  }
}

// Each save's file has a name of its own. This is the one that this tab last opened or saved.
var own_file: Text? = none
var kept_revision = 0
var has_declined = false
var has_warned = false

// This draws nothing, and does its work for as long as it's on the page.
pub view Keeper() {
  task restore_once { await restore() }

  task keep_each_change {
    var tried_revision = 0
    loop {
      await until studio.revision != tried_revision

      // Changes that come close together are saved together.
      await sleep(400ms)
      tried_revision = studio.revision
      await keep()
    }
  }

  task guard_unsaved_work {
    run while studio.revision != @kept_revision or not studio.chores.is_empty()

    await router.ask_before_leaving("Your latest changes haven't been kept. Leave anyway?")
  }
}

fn restore() {
  :found(file) = await Shelf.look() else return begin_afresh()
  bytes = await Files.read_bytes(file) else return begin_afresh()
  if archive.decode(bytes) is some(picture) {
    @own_file = Files.name(file)
    studio.open(picture)
  } else {
    toasts.show("The picture that was kept here is damaged, so this is a new one.", kind: :warning)
    begin_afresh()
  }
}

fn begin_afresh() {
  studio.open(sampler.picture())
  demo.play()
}

fn keep() {
  revision = studio.revision
  is_saved = not @has_declined and await save(studio.finished_picture())
  if is_saved { @kept_revision = revision }
  if not is_saved and not @has_warned {
    toasts.show("This browser won't keep your picture. Download it before you go.", kind: :warning)
  }

  @has_warned = not is_saved
}

fn save(picture: Picture) -> Bool {
  file = Files.from_bytes(page.uuid(), "application/octet-stream", archive.encode(picture))
  is_saved = await may_replace() and await Storage.set_file(storage_key, file)
  if is_saved { @own_file = Files.name(file) }
  is_saved
}

fn may_replace() -> Bool {
  match await Shelf.look() {
    :found(file) => @own_file == Files.name(file) or await ask_to_replace()
    :missing => true
    // A picture may be there all the same.
    :failed(_) => false
    :timed_out | :canceled | :malformed => false
  }
}

fn ask_to_replace() -> Bool {
  await until not gesture.is_under_way
  agrees = await dialog.confirm(
    "Replace the picture that's kept in this browser?",
    detail: "It was saved by another tab, or couldn't be opened here. Only one picture can be kept.",
    accept: "Replace it",
    decline: "Leave it",
    is_destructive: true,
  )

  @has_declined = not agrees
  agrees
}
