import icons { Icon }
import ../state/history
import ./help { Help }
import ./new_town { ask_to_start_again }

pub view Masthead() {
  var shows_help = false

  <header class="masthead">
    <h1>"The Way Grandmother Built"</h1>
    <IconButton label="Undo" disabled={not history.can_undo} on.click={history.step_back()}>
      <Icon name={icons.undo_2}/>
    </IconButton>
    <IconButton label="Redo" disabled={not history.can_redo} on.click={history.step_forward()}>
      <Icon name={icons.redo_2}/>
    </IconButton>
    <IconButton label="New town" on.click={await ask_to_start_again()}>
      <Icon name={icons.sprout}/>
    </IconButton>
    <IconButton label="Help" on.click={@shows_help = true}>
      <Icon name={icons.circle_question_mark}/>
    </IconButton>
  </header>
  if @shows_help { <Help on.close={@shows_help = false}/> }
}

view IconButton(label: Str, children: view(), ...button) {
  <button class="ghost icon" aria-label={label} data-tip={label} ...>children()</button>
}
