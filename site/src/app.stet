// Tie a Sugar Horse: draw threads across a loop of warm sugar, and blow it into an animal.
import site
import widgets/toasts { ToastList }
import ./caption { Caption }
import ./keys
import ./panel { Panel }
import ./sharing
import ./shelf { Shelf }
import ./stage { Stage }

// The page works from any folder of a site.
const config = site.Config { base: "./" }

task follow_link { sharing.open_link() }

view Page() {
  <div class="stall dark" on.keydown={keys.on_page(event)}>
    <header>
      <hgroup>
        <h1>"Tie a Sugar Horse"</h1>
        <p>"A loop of warm sugar, a few threads and one breath."</p>
      </hgroup>
      <Shelf/>
    </header>
    <main>
      <div class="stage"><Stage/><Caption/></div>
      <Panel/>
    </main>
    <ToastList/>
  </div>
}
