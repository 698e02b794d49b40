// A press takes time, and the server may answer before it ends. That's usual on the call sheet,
// where pressing anything sends the number that was just typed. So what a press acts on is held
// still from when it begins until its handler has run.

type Stage = idle | pointer_down | space_down | released

var stage = Stage.idle

// A finger's click may come a while after it's lifted, and a press that slid off has none.
const time_for_click = 500ms

task follow_press {
  restart on @stage

  match @stage {
    :idle => return
    :pointer_down => await Window.wait_for(["pointerup", "pointercancel", "contextmenu", "blur"])
    :space_down => await Window.wait_for(["focusout", "blur"])
    :released => {
      await race(() => await Window.wait_for(["click"]), () => await sleep(time_for_click))
      await sleep(0ms)  // The click's change or submit comes after it.
    }
  }

  @stage = if @stage is :released { :idle } else { :released }
}

// Goes around the controls whose presses are followed. Enter takes no time, as it acts going down.
pub view PressArea(children: view()) {
  <div
    on.pointerdown={if event.button == 0 { @stage = :pointer_down }}
    on.keydown={if event.key == " " and not event.in_text_field { @stage = :space_down }}
    on.keyup={if event.key == " " and @stage is :space_down { @stage = :released }}
  >
    children()
  </div>
}

// `value` follows `latest`, except that during a press it stays as it was when that began.
pub helper held<T: Copy + Owned>(latest: T) {
  var at_press: T? = none
  pub live value: T = @at_press else latest

  task hold {
    restart on @stage is :idle

    @at_press = if @stage is :idle { none } else { latest }
  }

  // For a change that the person has made themselves, and so needn't be shown first.
  pub fn catch_up() {
    if @at_press is not none { @at_press = latest }
  }
}
