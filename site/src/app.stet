// A puzzle in which the player pins pieces into a chain that closes into two figures.
import icons { Icon }
import widgets/toasts
import widgets/tooltips
import ./bench { Bench, IconButton }
import ./chooser { Chooser }
import ./drawing { Loop }
import ./playback
import ./rules/classic
import ./shelf { Shelf }
import ./sockets { PairMenu }

const emblem = classic.triangle_to_square()

view Page() {
  <main>
    <header class="masthead">
      <Loop solution={emblem}/>
      <hgroup>
        <h1>"Swing It into Shape"</h1>
        <p>"One chain, two figures. You choose the hinges."</p>
      </hgroup>
      <Chooser/>
      <button on.click={chooser.open_next()}><Icon name={icons.shuffle}/>"New puzzle"</button>
      <IconButton
        icon={if playback.is_playing { icons.pause } else { icons.play }}
        label={if playback.is_playing { "Pause the loops" } else { "Play the loops" }}
        on.click={playback.toggle()}
      />
    </header>
    <Bench/>
    <Shelf/>
    <PairMenu/>
    <toasts.ToastList/>
    <tooltips.Tooltips/>
  </main>
}
