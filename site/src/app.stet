// Seeds in the Flask. The rules are in rules/, the drawing is in paint/, and the state is in
// game.stet.
import widgets/toasts
import ./game
import ./controls { press_by_key }
import ./panel { Panel }
import ./shelves { Shelves }
import ./stage { Stage }

view Page() {
  <div
    class="page dark"
    on.keydown={if event.key == " " and event.target_is_self { press_by_key(event) }}
  >
    <header id="top" class="masthead"><h1>"Seeds in the Flask"</h1></header>
    <main>
      <div class="bench">
        <Stage/>
        <Panel/>
      </div>
      <Shelves/>
    </main>
    <toasts.ToastList/>
  </div>
}
