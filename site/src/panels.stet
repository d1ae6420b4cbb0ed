// The words and controls that lie over the picture.
import icons { Icon }
import widgets/floating
import widgets/menus
import ./cards { PoursButton }
import ./jar
import ./pegs
import ./pours
import ./session { send }
import ./stage { longest_hint }
import ./threading { Threading }

pub view Heading() {
  live counts = session.latest.ledger
  live comparison =
    pours.compared_card.map(card => "pour {card.number} usually had {card.pour.usual_arch}")

  <header>
    <h1>"The Chain That Climbs"</h1>
    <p class="hint" role="status">
      <Words shown={session.latest.stage.hint()} longest={longest_hint}/>
    </p>
    <div class="tally" aria-hidden="true">
      <span class="jar" style.flex-grow="{@counts.in_jar}"></span>
      <span class="flight" style.flex-grow="{@counts.in_flight}"></span>
      <span class="floor" style.flex-grow="{@counts.on_floor}"></span>
    </div>
    <dl class="counts">
      <div class="jar"><dt>"in the jar"</dt><dd>{@counts.in_jar.with_commas()}</dd></div>
      <div class="flight"><dt>"in flight"</dt><dd>{@counts.in_flight.with_commas()}</dd></div>
      <div class="floor"><dt>"on the floor"</dt><dd>{@counts.on_floor.with_commas()}</dd></div>
    </dl>
    if session.latest.stage == :pouring {
      <p class="figures">
        "{session.latest.pace} beads a second, "
        if session.latest.climb > 2 {
          "{session.latest.climb} links above the rim"
        } else {
          "sliding over the rim"
        }
        if @comparison is some(words) { "; {words}" }
      </p>
    } else if @comparison is some(words) {
      <p class="figures">"Dashed outline: {words}"</p>
    }
  </header>
}

pub view Controls() {
  live tug = session.latest.stage.tug
  live lay = session.latest.stage.lay

  <div class="controls" role="group" aria-label="Controls">
    if @tug == :replaced {
      <button on.click={send(:flick)}><Icon name={icons.activity}/>"Flick"</button>
    } else {
      <button class.primary={@tug == :lit} disabled={@tug == :disabled} on.click={send(:tug)}>
        <Icon name={icons.hand_grab}/><Words shown="Tug" longest="Flick"/>
      </button>
    }
    <button
      class.primary={@lay == :lit}
      disabled={@lay == :disabled}
      on.click={send(if @lay == :replaced { :let_go } else { :lay })}
    >
      <Icon name={icons.undo_2}/>
      <Words shown={if @lay == :replaced { "Let go" } else { "Lay it in" }} longest="Lay it in"/>
    </button>
    <label>
      "Jar height"
      <input
        type="range"
        min={jar.lowest}
        max={jar.highest}
        value={session.latest.height}
        on.input={send(:set_height(F64(value)))}
      />
    </label>
    <AddPeg kind={:peg} label="Peg"/>
    <AddPeg kind={:pulley} label="Pulley"/>
    <button class="ghost" aria-pressed={session.is_slow} on.click={session.toggle_slow_motion()}>
      <Icon name={icons.snail}/>"Slow"
    </button>
    <PoursButton/>
    <menus.Popover
      class="ghost"
      popup_label="More settings"
      popup_class="dark"
      placement={floating.Placement { side: :top, align: :start, gap: 14 }}
    >
      view label() { <Icon name={icons.sliders_horizontal}/>"More" }
      <Settings/>
    </menus.Popover>
  </div>
}

// Words that take the room of the longest that can be in their place. The view keeps clear of the
// counts and the controls, so it would jump if those moved.
view Words(shown: Str, longest: Str) {
  <span class="words" data-longest={longest}><span>{shown}</span></span>
}

view AddPeg(kind: pegs.Kind, label: Str) {
  <button
    class="ghost"
    aria-label="Add a {kind.name}"
    disabled={session.latest.peg_count >= pegs.most_pegs}
    on.click={send(:add_peg(kind))}
  >
    <Icon name={icons.plus}/>{label}
  </button>
}

view Settings() {
  <div class="stack">
    <label>
      "Stiffness"
      <input
        type="range"
        min="0"
        max="100"
        value={session.latest.stiffness}
        on.input={send(:set_stiffness(value))}
      />
    </label>
    <label>
      "Tilt"
      <input
        type="range"
        min="0"
        max={jar.most_tilt.to_degrees().floor()}
        value={session.latest.tilt_degrees}
        on.input={send(:set_tilt(F64(value).to_radians()))}
      />
    </label>
    <div class="segmented" role="group" aria-label="Colors">
      for choice in Threading.all {
        <button aria-pressed={session.threading == choice} on.click={session.thread(choice)}>
          {choice.label}
        </button>
      }
    </div>
    <label>
      <input
        type="checkbox"
        role="switch"
        checked={session.plays_itself}
        on.change={session.let_it_play_itself(checked)}
      />
      "Play by itself when left alone"
    </label>
    <button disabled={session.latest.peg_count == 0} on.click={send(:clear_pegs)}>
      "Clear the pegs"
    </button>
  </div>
}
