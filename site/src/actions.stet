// The buttons along the top, which act on the whole sheet.
import icons { Icon }
import uploads { FileButton }
import widgets/dialog
import widgets/menus { Menu, MenuItem }
import ./chore { Chore }
import ./keys
import ./studio

action ask_for_sheet(chore: Chore) {
  skip if running

  // Until then, the sheet is blank whatever has been kept.
  await until studio.is_open
  if studio.has_nothing_to_lose() or await agrees_to_lose_picture() { studio.request(chore) }
}

fn agrees_to_lose_picture() -> Bool {
  await dialog.confirm(
    "Start a new sheet?",
    detail: "Only one picture is kept. If you want this one, you can download it first.",
    accept: "Start a new sheet",
    decline: "Keep this one",
    is_destructive: true,
  )
}

pub view Actions() {
  <button class="ghost icon" aria-label="Help" data-tip="Help" on.click={keys.show_help()}>
    <Icon name={icons.circle_question_mark}/>
  </button>
  <button
    class="ghost icon"
    aria-label="Undo"
    data-tip="Undo"
    disabled={not studio.can_undo}
    on.click={studio.undo()}
  >
    <Icon name={icons.undo_2}/>
  </button>
  <button
    class="ghost icon"
    aria-label="Redo"
    data-tip="Redo"
    disabled={not studio.can_redo}
    on.click={studio.redo()}
  >
    <Icon name={icons.redo_2}/>
  </button>
  <button class="ghost" aria-label="Flip" on.click={studio.request(:flip)}>
    // The icon is named for its axis.
    <Icon name={icons.flip_vertical_2}/>
    <span class="wide-only">"Flip"</span>
  </button>
  <Menu class="ghost" aria-label="New">
    view label() {
      <Icon name={icons.file_plus}/>
      <span class="wide-only">"New"</span>
    }
    <MenuItem on.click={ask_for_sheet(:blank_sheet)}>"Blank sheet"</MenuItem>
    <MenuItem on.click={ask_for_sheet(:sampler_sheet)}>"Sheet with four patches"</MenuItem>
  </Menu>
  <FileButton
    class="ghost"
    aria-label="Add a photo"
    accept="image/*"
    on.files={for file in value { studio.request(:add_photo(file)) }}
  >
    <Icon name={icons.image_plus}/>
    <span class="wide-only">"Add a photo"</span>
  </FileButton>
  <button class="primary" aria-label="Download" on.click={studio.request_download()}>
    <Icon name={icons.download}/>
    <span class="wide-only">"Download"</span>
  </button>
}
