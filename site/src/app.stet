import ./views/board { Board, Legend }
import ./views/controls { Controls }
import ./views/verdict { Verdict }

view Page() {
  <main class="dark">
    <header>
      <hgroup>
        <h1>"Listening Gate Planner"</h1>
        <p>"Moor fourteen receivers so that no tagged sturgeon reaches the sea unheard."</p>
      </hgroup>
    </header>
    <div class="chart-table">
      <Board/>
      <Legend/>
    </div>
    <aside>
      <Verdict/>
      <Controls/>
    </aside>
  </main>
}
