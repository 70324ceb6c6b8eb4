import widgets/tabs
import ../rules/card { Custom }
import ../state/figures
import ../state/game
import ../state/moves
import ../state/press
import ../words
import ./amendments { Amendments }
import ./family_style { FamilyStyle }
import ./note { Traceable }
import ./tile_icon { TileIcon }

// There's room for this many marks on a line. The number beside them is always the full count.
const most_tally_marks = 15

type Side = customs | amendments | style

pub view Card() {
  var side = Side.customs
  live sides = Side.all.filter(it => it != :style or game.phase == :finished)

  // The card turns over to show a new correction, and back again when it's handed down. A strike
  // leaves it as it lies, so that the player sees the line ruled through and can go on to the next.
  task turn_over {
    restart on figures.corrections, game.town.generation

    @side = if game.phase == :finished {
      :style
    } else if figures.is_amended {
      :amendments
    } else {
      :customs
    }
  }

  <section class="index-card">
    <tabs.Tabs
      id="card"
      aria-label="The card"
      items={@sides}
      selected={@side}
      on.select={@side = value}
    >
      view label(choice) {
        match choice {
          :customs => "Customs ({figures.customs.size})"
          :amendments => "Amendments ({game.town.amendments.size})"
          :style => "Style"
        }
      }
    </tabs.Tabs>
    <tabs.Panel id="card" class="lines" key={(@side, figures.corrections)}>
      match @side {
        :customs => <Customs/>
        :amendments => <Amendments/>
        :style => <FamilyStyle/>
      }
    </tabs.Panel>
  </section>
}

view Customs() {
  if figures.customs.is_empty() {
    <p class="aside">"Nothing yet. Put two tiles side by side."</p>
  }
  <ul class="ruled">
    for custom in figures.customs key custom.pairing {
      <li class="line">
        <Traceable subject={:custom(custom.pairing)}>
          <CustomLine custom={custom}/>
        </Traceable>
        if game.phase is :building | :correcting { <StrikeButton custom={custom}/> }
      </li>
    }
  </ul>
}

view CustomLine(custom: Custom) {
  live is_in_use = figures.latest_thread?.example.shows(custom.pairing) == true

  <span class="custom" class.in-use={@is_in_use} class.struck={custom.is_struck()}>
    <TileIcon tile={custom.pairing.first}/>
    <TileIcon tile={custom.pairing.second}/>
    <span class="pairing">{words.pairing(custom.pairing)}</span>
    <svg class="tally" viewBox="0 0 66 20" aria-hidden="true">
      <path d={tally_marks(custom.times)}/>
    </svg>
    <span class="times">{custom.times}</span>
    if custom.is_struck() { <span class="sr-only">"struck"</span> }
  </span>
}

pub view StrikeButton(custom: Custom) {
  var button = press.ButtonPress()
  live verb = if custom.is_struck() { "Restore" } else { "Strike" }

  fn amend() {
    @button.click()
    if custom.is_struck() { moves.restore(custom.pairing) } else { moves.strike(custom.pairing) }
  }

  <button
    class="small strike"
    aria-label="{@verb} {words.pairing(custom.pairing).lower_ascii()}"
    disabled={game.phase != :correcting}
    on.pointerdown={@button.hold()}
    on.pointerleave={@button.leave()}
    on.keydown.enter={press.ignore_repeat(event)}
    on.click={amend()}
  >
    {@verb}
  </button>
}

// Every fifth mark strikes through the four before it.
fn tally_marks(times: Int) -> Text {
  var path = ""
  for mark in 0..min(times, most_tally_marks) {
    left = mark / 5 * 22 + 3
    path.add(
      if mark % 5 == 4 {
        "M{left - 2} 14 l17 -8"
      } else {
        "M{left + mark % 5 * 4} {3 + mark % 2} l1 13"
      }
    )
  }

  path
}
