import site
import uploads { DropZone }
import widgets/dialog
import widgets/toasts
import widgets/tooltips
import ./actions { Actions }
import ./easel { Easel }
import ./keeper
import ./keys
import ./rules/picture { Picture }
import ./rules/stroke { Stroke }
import ./speech
import ./stomachs { Stomachs }
import ./studio
import ./toolbox { Settings, Toolbox }
import ./tools
import ./trace

const config = site.Config { wasm: ["site/src/rules/scoring"] }

with keeper.Shelf = keeper.BrowserShelf {}

// Only a stroke puts paint on the picture, so its claims cover all the paint that the page makes.
claim never uses Picture.paint except [Stroke.advance]

view Page() {
  <div class="studio" aria-busy={not studio.is_open} on.keydown={keys.press(event)}>
    <header>
      <h1>"The Goat Samples Everything"</h1>
      <Actions/>
    </header>
    <main>
      <DropZone on.files={for file in value { studio.request(:add_photo(file)) }}>
        <Easel/>
      </DropZone>
      <div class="pasture"><p class="speech" role="status">{speech.line}</p></div>
    </main>
    <aside aria-label="Tools and samples">
      <Toolbox/>
      <Stomachs/>
      <Settings/>
      if tools.tool != :draw { <trace.Panel/> }
    </aside>
    <keeper.Keeper/>
    <keys.Help/>
    <dialog.ConfirmDialog/>
    <toasts.ToastList/>
    <tooltips.Tooltips/>
  </div>
}
