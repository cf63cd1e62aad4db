// Seeds in the Flask. The rules are in rules/, the drawing is in paint/, and the state is in
// game.stet.
import widgets/toasts
import ./controls { press_by_key }
import ./game
import ./masthead { Masthead }
import ./panel { Panel }
import ./shelves { Shelves }
import ./stage { Stage }
import ./welcome { Welcome }

view Page() {
  <div
    class="page dark"
    on.keydown={if event.key == " " and event.target_is_self { press_by_key(event) }}
  >
    <Masthead/>
    <main>
      <div class="bench">
        <Stage/>
        if game.is_welcome { <Welcome/> } else { <Panel/> }
      </div>
      <Shelves/>
    </main>
    <toasts.ToastList/>
  </div>
}
