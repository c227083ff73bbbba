// One Life, Several Records: a queue that asks whether entries in a registry concern one person.
import calls { CallError }
import ./screens/answered
import ./screens/books
import ./screens/everyone
import ./screens/layout { Layout }
import ./screens/life
import ./screens/queue
import ./screens/ruled_out

view NotFound(_: CallError) at else in Layout {
  <title>"Not found"</title>
  <main class="flow">
    <div class="empty">
      <h1>"There's no such page in these books"</h1>
      <a href="/">"Go to the queue"</a>
    </div>
  </main>
}
