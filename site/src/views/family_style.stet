// The last side of the card, which sums up the finished town.
import ../chapters { chapter_of }
import ../provenance { plot_name }
import ../rules/style { census, favorite_custom, heirloom }
import ../rules/tile { Tile }
import ../rules/town { Generation, last_generation }
import ../state/figures
import ../state/game
import ../words
import ./handwriting { Handwriting }
import ./note { Traceable }

table color_of(tile: Tile) -> Literal {
  :cottage   => "#c9603f"
  :townhouse => "#5f7590"
  :lane      => "#e6d3a6"
  :garden    => "#ee8fa6"
  :orchard   => "#6a9f4e"
  :field     => "#e6b440"
  :pond      => "#7cbbcd"
  :well      => "#35706a"
  :windmill  => "#6f3b2f"
}

pub view FamilyStyle() {
  <ul class="ruled">
    if favorite_custom(game.town.ground, game.town.amendments) is some(favorite) {
      <li class="motto">
        <Traceable subject={:custom(favorite.pairing)}>
          <small>"The family motto, followed {favorite.copies.with_noun("time", "times")}"</small>
          <Handwriting text={words.motto(favorite.pairing)} is_wet={true}/>
        </Traceable>
      </li>
    }
    if heirloom(game.town.ground) is some(plot) {
      <li class="heirloom">
        <Traceable subject={:plot(plot)}>
          <small>"Your most copied tile"</small>{plot_name(game.town, plot)}
        </Traceable>
      </li>
    }
    <li>
      <small>"The family resemblance"</small>
      for generation in 0..=last_generation { <DistrictBar generation={generation}/> }
      <p class="legend">
        for share in census(game.town.ground) key share.tile {
          <span style.border-color={color_of(share.tile)}>{words.share(share)}</span>
        }
      </p>
    </li>
    for custom in figures.customs key custom.pairing {
      generation = custom.struck_in else continue
      <li class="struck-custom">
        <Traceable subject={:custom(custom.pairing)}>
          <small>"Struck in {chapter_of(generation).title.lower_ascii()}’s time"</small>
          <s>{words.pairing(custom.pairing)}</s>
        </Traceable>
      </li>
    }
  </ul>
}

view DistrictBar(generation: Generation) {
  live shares = census(game.town.ground, district: generation)
  live figures = @shares.map(share => words.share(share)).join(", ")

  <div class="district">
    {words.capitalized(chapter_of(generation).district)}
    <span class="bar" role="img" aria-label={@figures} data-tip={@figures} tabindex="0">
      for share in @shares key share.tile {
        <span style.flex-grow={share.count} style.background-color={color_of(share.tile)}></span>
      }
    </span>
  </div>
}
