// The controls that play a route back, a step at a time.
import icons { Icon }

const pace = 700ms

// `shown` is how many of the steps are drawn, and `heard` is what was said at the last of those.
pub view Replay(edit shown: Int, total: Int, heard: Str) {
  var is_playing = false

  task play {
    run while @is_playing

    while @shown < total {
      await sleep(pace)

      // Something else may have jumped to the last step during the wait.
      @shown = min(@shown + 1, total)
    }

    @is_playing = false
  }

  fn play_or_pause() {
    if not @is_playing and @shown == total { @shown = 1 }
    @is_playing = not @is_playing
  }

  <div class="replay">
    <button disabled={total == 1} on.click={play_or_pause()}>
      <Icon name={if @is_playing { icons.pause } else { icons.play }}/>
      if @is_playing { "Pause" } else { "Replay" }
    </button>
    <input
      type="range"
      aria-label="Step"
      aria-valuetext="{@shown}: {heard}"
      min="1"
      max={total}
      value={@shown}
      on.input={
        @is_playing = false
        @shown = value
      }
    />
    <span class="position number">"{@shown} of {total}"</span>
    <p class="quote">{heard}</p>
  </div>
}
