// The sliders, each with a sentence that says what its present position means.
import icons { Icon }
import ../search/settings { Settings, Slider }
import ../workspace

pub view Sliders() {
  <section aria-label="Sliders">
    for slider in Slider.all {
      position = workspace.settings.position(slider)
      <div class="slider">
        <label for="slider-{slider.name}">{slider.label}</label>
        <input
          type="range"
          id="slider-{slider.name}"
          aria-describedby="meaning-{slider.name}"
          min={slider.least}
          max={slider.most}
          value={position}
          on.input={workspace.slide(slider, value)}
        />
        <small id="meaning-{slider.name}"><Meaning slider={slider} position={position}/></small>
      </div>
    }
    <button
      class="ghost icon"
      aria-label="Reset the sliders"
      data-tip="Reset the sliders"
      disabled={workspace.settings == Settings {}}
      on.click={workspace.reset_sliders()}
    >
      <Icon name={icons.rotate_ccw}/>
    </button>
  </section>
}

view Meaning(slider: Slider, position: Int) {
  match slider {
    :reply_likeness => {
      "Replies under " <b>"{position}%"</b> " alike get separate templates."
    }
    :optional_share => {
      "Optional if " <b>"{position}%"</b> " of replies have it. If fewer do, they split off."
    }
    :paragraph_likeness => {
      "Wordings at least " <b>"{position}%"</b> " alike are one paragraph with blanks."
    }
    :edit_allowance => {
      "Leave out up to " <b>"{position}%"</b> " of replies to keep the wording fixed."
    }
    :least_replies => {
      "It takes " <b>"{position} replies"</b> " to make a template."
    }
  }
}
