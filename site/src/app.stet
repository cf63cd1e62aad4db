import ./game
import ./stage { Stage }

view Page() {
  <main class="dark">
    <Stage/>
    <p role="status">"{game.session.caught()} of {game.session.puzzle.flecks.size} caught"</p>
  </main>
}
