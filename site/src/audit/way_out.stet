// The way out. It's the same wherever the cursor is, so it can't tell the tester they're in a trap.
import icons { Drawing, Icon }
import widgets/dialog { Dialog }
import ./dialogs

pub view WayOut() {
  // The Escape that opened this may still be held, and its repeats mustn't close it again.
  <Dialog
    aria-label="Way out"
    on.close={dialogs.close()}
    on.keydown.escape={if event.repeat { event.prevent_default() }}
  >
    <h2>"Way out"</h2>
    <div class="exits">
      <Exit icon={icons.play} title="Carry on" on.click={dialogs.close()}>
        "Go back to where you were."
      </Exit>
      <Exit icon={icons.life_buoy} title="Lift me past this spot" on.click={dialogs.lift()}>
        "If you're stuck, go on from just beyond it. It costs you nothing."
      </Exit>
      <Exit
        icon={icons.keyboard}
        title="Give me my Tab key back"
        on.click={dialogs.close(focus: "way-out")}
      >
        "Step out of the reader, to this page's own buttons."
      </Exit>
      <Exit
        icon={icons.lightbulb}
        title="Finish and turn the lights on"
        on.click={dialogs.finish()}
      >
        "End the exercise and see the form. Your findings are then final."
      </Exit>
    </div>
  </Dialog>
}

view Exit(icon: Drawing, title: Str, children: view(), ...button) {
  <button type="button" class="plain choice" ...>
    <Icon name={icon}/>
    <span><strong>{title}</strong> <small>children()</small></span>
  </button>
}
