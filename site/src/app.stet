// Tie a Sugar Horse: draw threads across a loop of warm sugar, and blow it into an animal.
import site
import widgets/dialog { ConfirmDialog }
import widgets/toasts { ToastList }
import ./bench
import ./caption { Caption }
import ./keys
import ./panel { Panel }
import ./sharing
import ./shelf { Shelf }
import ./stage { Stage }
import ./tip_card { TipCard }

// The page works from any folder of a site.
const config = site.Config { base: "./" }

// The player's earlier threads are given up only by a yes to the page's question.
claim before bench.borrow(_, _, given_up) { given_up is none or dialog.confirm returned true }

task follow_link { sharing.open_link() }

view Page() {
  <div class="stall dark" on.keydown={keys.on_page(event)}>
    <header>
      <hgroup>
        <h1>"Tie a Sugar Horse"</h1>
        <p>"A loop of warm sugar, a few threads and one breath."</p>
      </hgroup>
      <Shelf/>
    </header>
    <main>
      <div class="stage">
        <Stage/>
        <div class="words"><Caption/><TipCard/></div>
      </div>
      <Panel/>
    </main>
    <ToastList/>
    <ConfirmDialog/>
  </div>
}
