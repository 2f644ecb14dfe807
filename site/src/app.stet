import widgets/toasts
import widgets/tooltips
import ./commands
import ./views/board { Board, Legend }
import ./views/controls { Controls }
import ./views/notices { Notices }
import ./views/outlook_grid { OutlookGrid }
import ./views/receivers { Deck }
import ./views/second_click { SecondClickShield }
import ./views/selection { Selection }
import ./views/toolbar { Toolbar }
import ./views/verdict { Verdict }
import ./views/weak_links { WeakLinks }
import ./input/input

view Page() {
  <main
    class="dark"
    on.keydown={commands.press(event)}
    on.mousedown={second_click.press_mouse(event)}
    on.pointerup={
      input.release(event)
      second_click.release(event)
    }
  >
    <header>
      <hgroup>
        <h1>"Listening Gate Planner"</h1>
        <p>"Moor fourteen receivers so that no tagged sturgeon reaches the sea unheard."</p>
      </hgroup>
      <Toolbar/>
    </header>
    <div class="chart-table">
      <Notices/>
      <Board/>
      <Deck><Selection/></Deck>
    </div>
    <aside>
      <Verdict/>
      <Controls/>
      <OutlookGrid/>
      <WeakLinks/>
      <Legend/>
    </aside>
    <SecondClickShield/>
    <toasts.ToastList/>
    <tooltips.Tooltips/>
  </main>
}
