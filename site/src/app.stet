// One Life, Several Records: a queue that asks whether entries in a registry concern one person.
import calls { CallError }
import ./desk
import ./parts/loader
import ./screens/answered
import ./screens/books
import ./screens/everyone
import ./screens/layout { Layout }
import ./screens/life
import ./screens/queue
import ./screens/ruled_out

// Only open_books replaces the clerk's work, and it asks her first if she'd lose any.
claim never uses desk.replace_with except [loader.open_books]

view NotFound(_: CallError) at else in Layout {
  <title>"Not found"</title>
  <main class="flow">
    <div class="empty">
      <h1>"There's no such page in these books"</h1>
      <a href="/">"Go to the queue"</a>
    </div>
  </main>
}
