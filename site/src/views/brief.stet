import icons { Icon }
import ../course
import ../sailing
import ../rules/song { Note }
import ./help { Hint }

pub view Brief() {
  live called = course.puzzle.scene.whales[0]

  <section class="brief">
    <header>
      <h2>{course.puzzle.title}</h2>
      if course.is_open_sea {
        <button
          class="small ghost"
          disabled={not sailing.can_sail_back}
          on.click={sailing.sail_back()}
        >
          <Icon name={icons.arrow_left}/>"Previous"
        </button>
      }
      <Hint/>
    </header>
    <p>{course.puzzle.brief}</p>
    <dl>
      <dt>"Each buoy sings"</dt>
      <dd class="sung"><Tune notes={course.puzzle.scene.call}/></dd>
      if @called.role is :waiting(request) {
        <dt>"{@called.name} answers to"</dt>
        <dd class="wanted"><Tune notes={request.tune}/></dd>
      }
    </dl>
  </section>
}

view Tune(notes: [Note]) {
  for position, note in notes key position {
    <span class="note note-{note.name}">{note.name}</span>
  }
}
