// The title, the choice of rock, and the controls for time and weather.
import icons { Icon }
import widgets/dialog
import ../controls
import ../scenes { Scene }

action choose_rock(chosen: Scene) {
  skip if running

  if chosen == controls.scene { return }
  if controls.has_work() {
    has_agreed = await dialog.confirm(
      "Change to {chosen.title}?",
      detail: "Your painting, cracks, plots and chart will be lost, and the upper hand will be Neither.",
      accept: "Change rock",
      decline: "Keep this rock",
      is_destructive: true,
    )

    if not has_agreed { return }
  }

  controls.change_rock(chosen)
}

pub view TopBar() {
  <header class="top">
    <h1><span class="sugar">"Sugar"</span> " for " <span class="minerals">"Minerals"</span></h1>
    <div class="buttons">
      <select aria-label="Rock" value={controls.scene} on.change={choose_rock(value)}>
        for scene in Scene.all {
          <option value={scene.name}>{scene.title}</option>
        }
      </select>
      <IconButton label="Start over" icon={icons.rotate_ccw} on.click={controls.start_over()}/>
      <IconButton label="Make it rain" icon={icons.cloud_rain} on.click={controls.call_for_rain()}/>
      <IconButton
        label={if controls.is_paused { "Play" } else { "Pause" }}
        icon={if controls.is_paused { icons.play } else { icons.pause }}
        on.click={controls.toggle_pause()}
      />
      <IconButton
        label="Play one round"
        icon={icons.step_forward}
        on.click={controls.play_one_round()}
      />
      <IconButton
        label="Fast forward"
        icon={icons.fast_forward}
        aria-pressed={controls.is_fast}
        on.click={controls.toggle_speed()}
      />
      <IconButton label="How it works" icon={icons.info} on.click={controls.show_help(true)}/>
    </div>
  </header>
}

view IconButton(label: Str, icon: icons.Drawing, ...button) {
  <button class="ghost icon" aria-label={label} data-tip={label} ...><Icon name={icon}/></button>
}
