// Tells the player where the story has got to, and what to do next.
import browser
import widgets/toasts
import ../art/postcard { draw_postcard }
import ../chapters { Chapter, chapter_of }
import ../rules/sketch { Sketch }
import ../rules/style { style_name }
import ../rules/town { last_generation }
import ../state/builders
import ../state/figures
import ../state/game
import ../state/moves
import ../state/press
import ../state/viewport
import ./map { scroll_to_map }
import ./new_town { ask_to_start_again }

pub view Story() {
  live chapter = chapter_of(game.town.generation)

  <section class="story">
    <Progress/>
    <h2>
      if game.phase == :finished { {style_name(game.town.ground)} } else { {@chapter.title} }
    </h2>
    <p aria-live="polite">{narration(@chapter)}</p>
    if game.phase == :founding { <Sketches/> }
    if game.phase == :finished { <Keepsakes/> } else { <Onward/> }
  </section>
}

fn narration(chapter: Chapter) -> Text {
  match game.phase {
    :founding => "You are Grandmother. Pick a tile, then click or drag on the land, and build however you please. The children are noting what you put beside what, and six generations will copy you."
    :building => "{chapter.builders} have studied the card. Now they are laying out {chapter.district}, one piece at a time. The red thread leads to the example that they have in mind."
    :correcting =>
      "{chapter.builders} have finished {chapter.district}. {plea(figures.new_greens.size)}"
    :finished => "Six generations have built the way you did. Click any corner of the town to trace it to the example that inspired it, or click one of your own stitched tiles to see all that came of it."
  }
}

fn plea(greens: Int) -> Text {
  match greens {
    0 if figures.is_amended => "They have copied your advice onto the card, and have no questions. Correct a tile or strike a custom if you like, or move on."
    0 => "They found something for every plot. Put a tile of your own over any that you’d have done differently, or strike a custom from the card."
    1 => "Nothing fitted on one plot, so they left a green and ask for your help. Put a tile there or over anything you dislike, or strike a custom."
    else => "Nothing fitted on {greens} plots, so they left greens and ask for your help. Put tiles there or over anything you dislike, or strike a custom."
  }
}

view Progress() {
  <ol class="generations" aria-label="Generations">
    for generation in 0..=last_generation {
      <li
        class.past={generation < game.town.generation}
        aria-current={if generation == game.town.generation { "step" } else { "false" }}
      >
        if generation == 0 { "G" } else { "{generation}" }
      </li>
    }
  </ol>
}

// Hurrying has a button of its own, so that a late or double click can't skip a generation.
view Onward() {
  fn hand_on() {
    moves.hand_on()
    scroll_to_map()
  }

  <div class="onward">
    <button class="primary" disabled={not figures.can_hand_on} on.click={hand_on()}>
      if game.phase == :founding {
        "Let the children build"
      } else if game.town.generation == last_generation {
        "See the family style"
      } else {
        "Hand down the card"
      }
    </button>
    if game.phase != :founding {
      <button disabled={game.phase != :building} on.click={builders.hurry()}>"Hurry them"</button>
      <TryAgainButton/>
    }
  </div>
}

// A button that was really disabled would lose the focus, and this may be pressed many times over.
pub view TryAgainButton() {
  fn try_again() {
    if game.phase != :correcting { return }
    moves.try_again()
    viewport.return_to_story()
    scroll_to_map()
  }

  <button
    class="try-again"
    aria-disabled={game.phase != :correcting}
    on.keydown.enter={press.ignore_repeat(event)}
    on.click={try_again()}
  >
    "Try again"
  </button>
}

view Keepsakes() {
  <div class="onward">
    <button class="primary" on.click={await save_postcard()}>"Save a postcard"</button>
    <button on.click={await ask_to_start_again()}>"Build another"</button>
  </div>
}

fn save_postcard() {
  canvas = document.create_element("canvas")
  draw_postcard(canvas, game.town)
  picture = await canvas.blob("image/png")
    else return toasts.show("This browser couldn’t make the picture.", kind: :error)
  Files.download(File([picture], "the-way-grandmother-built.png"))
}

view Sketches() {
  <div class="sketches" role="group" aria-label="Hamlets to start from">
    <span>"Or start from"</span>
    for start in Sketch.all {
      <button class="small" on.click={moves.start_from(start)}>{start.label}</button>
    }
  </div>
}
