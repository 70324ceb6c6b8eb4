import icons { Icon }
import ../rules/trace { Subject }
import ../state/inquiry
import ./map { scroll_to_map }

// A slip of paper that tells the story of what's being traced.
pub view Note() {
  <div class="note-holder" role="status">
    if inquiry.answer is some(answer) {
      <div class="note">
        <h3>{answer.title}</h3>
        <button class="ghost icon small" aria-label="Close the note" on.click={inquiry.close()}>
          <Icon name={icons.x}/>
        </button>
        <p>{answer.story}</p>
      </div>
    }
  </div>
}

// A line of the card that can be traced on the map.
pub view Traceable(subject: Subject, children: view()) {
  fn show() {
    inquiry.ask(subject)
    scroll_to_map()
  }

  <button class="plain traceable" aria-pressed={inquiry.subject == subject} on.click={show()}>
    children()
  </button>
}
