// A puzzle in which the player pins pieces into a chain that closes into two figures.
import icons
import widgets/toasts
import widgets/tooltips
import ./bench { Bench }
import ./chooser { Chooser }
import ./drawing { Loop }
import ./help { Help }
import ./icon_button { IconButton }
import ./playback
import ./shelf { Shelf }
import ./sockets { PairMenu }

view Page() {
  <main on.keydown={help.press_key(event)}>
    <Masthead/>
    <Bench/>
    <Shelf/>
    <PairMenu/>
    <Help/>
    <toasts.ToastList/>
    <tooltips.Tooltips/>
  </main>
}

view Masthead() {
  <header class="masthead">
    <Loop solution={help.example}/>
    <hgroup>
      <h1>"Swing It into Shape"</h1>
      <p class="wide-only">"One chain, two figures. You choose the hinges."</p>
    </hgroup>
    <Chooser/>
    <IconButton
      icon={if playback.is_playing { icons.pause } else { icons.play }}
      label={if playback.is_playing { "Pause the loops" } else { "Play the loops" }}
      on.click={playback.toggle()}
    />
    <IconButton icon={icons.circle_help} label="How to play" on.click={help.open()}/>
  </header>
}
