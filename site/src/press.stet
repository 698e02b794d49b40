// A press takes time, and the server may answer before it ends. That's usual on the call sheet,
// where pressing anything sends the number that was just typed. So what a press acts on is held
// still from when it begins until its handler has run.
import calls { Seen }

type Stage = idle | pointer_down | space_down | released

var stage = Stage.idle

// A finger's click may come a while after it's lifted, and a press that slid off has none.
const time_for_click = 500ms

task follow_press {
  restart on @stage

  match @stage {
    :idle => return
    :pointer_down => await Window.wait_for(["pointerup", "pointercancel", "contextmenu", "blur"])
    :space_down => await Window.wait_for(["focusout", "blur"])
    :released => {
      await race(() => await Window.wait_for(["click"]), () => await sleep(time_for_click))
      await sleep(0ms)  // The click's change or submit comes after it.
    }
  }

  @stage = if @stage is :released { :idle } else { :released }
}

// Goes around the controls whose presses are followed. Enter takes no time, as it acts going down.
pub view PressArea(children: view()) {
  <div
    on.pointerdown={if event.button == 0 { @stage = :pointer_down }}
    on.keydown={if event.key == " " and not event.in_text_field { @stage = :space_down }}
    on.keyup={if event.key == " " and @stage is :space_down { @stage = :released }}
  >
    children()
  </div>
}

// A value that changes, and holds still for a press. To send it back, use `decision_on`.
pub helper held<T: Copy + Owned>(source: T) {
  var at_press: T? = none

  // Both follow `source`, but during a press `shown` stays as it was when that began.
  pub live shown: T = @at_press else source
  pub live latest: T = source

  task hold {
    restart on @stage is :idle

    @at_press = if @stage is :idle { none } else { source }
  }

  // For a change that the person has made themselves, and so needn't be shown first.
  pub fn catch_up() {
    if @at_press is not none { @at_press = source }
  }
}

// What a press sends back, to say what it saw of one part of a held value. `own_change` is a new
// value for that part, which this page has sent and hasn't yet had an answer to.
pub helper decision_on<Whole: Copy + Owned, Part: Copy + Owned + Equal>(
  whole: held<Whole>,
  part: fn(Whole) -> Part,
  own_change: Seen<Part>? = none,
) {
  // A decision has to hear of each change as it comes, to know whose it is. So it follows the part
  // as it stands, and what's held is its Seen.
  pub live latest: Part = part(whole.latest)
  live decision = calls.deciding_on(@latest)
  live held_seen = held(own_change else @decision.seen)

  // The part as it was showing when the press began, or else the last that this page sent.
  pub live seen: Seen<Part> = @held_seen.shown

  task follow_own_change {
    run while own_change is not none
    restart on own_change.map(it => it.value)

    @held_seen.catch_up()
  }
}
