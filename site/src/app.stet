// A puzzle in which the player pins pieces into a chain that closes into two figures.
import widgets/tooltips
import ./bench { Bench }
import ./drawing { Loop }
import ./rules/classic
import ./sockets { PairMenu }

const emblem = classic.triangle_to_square()

view Page() {
  <main>
    <header class="masthead">
      <Loop solution={emblem}/>
      <hgroup>
        <h1>"Swing It into Shape"</h1>
        <p>"One chain, two figures. You choose the hinges."</p>
      </hgroup>
    </header>
    <Bench/>
    <PairMenu/>
    <tooltips.Tooltips/>
  </main>
}
