import icons { Icon }
import ../game
import ../rules/song { Note }
import ./help { Hint }

pub view Brief() {
  live called = game.puzzle.scene.whales[0]

  <section class="brief">
    <header>
      <h2>{game.puzzle.title}</h2>
      if game.is_open_sea {
        <button class="small ghost" disabled={not game.can_sail_back} on.click={game.sail_back()}>
          <Icon name={icons.arrow_left}/>"Previous"
        </button>
      }
      <Hint/>
    </header>
    <p>{game.puzzle.brief}</p>
    <dl>
      <dt>"Each buoy sings"</dt>
      <dd class="sung"><Tune notes={game.puzzle.scene.call}/></dd>
      if @called.role is :waiting(request) {
        <dt>"{@called.name} answers to"</dt>
        <dd class="wanted"><Tune notes={request.tune}/></dd>
      }
    </dl>
  </section>
}

view Tune(notes: [Note]) {
  for position, note in notes key position {
    <span class="note note-{note.name}">{note.name}</span>
  }
}
