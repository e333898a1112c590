import icons { Icon }
import widgets/dialog
import widgets/toasts
import widgets/tooltips
import ./cast_shelf { CastShelf }
import ./cast_store
import ./choice
import ./controls { FinishPicker, PressSettings, Routines }
import ./cutaway { Cutaway }
import ./drawer { Drawer, Letters }
import ./help { Help, Hint }
import ./holes { hole_count }
import ./keys
import ./play
import ./speaker
import ./stage { Stage }
import ./stand { Stand }
import ./steady { Steady }
import ./stray_clicks
import ./toy { Toy }

// A Toy's claims can't stop a control from swapping in a new toy or ticking it, so these do.
claim never uses Toy.new except [play.opening_toy]
claim never uses Toy.tick except [play.opening_toy, play.keep_time]

// No control changes Size or Turn without telling the object that's being held.
claim never uses choice.resize except [play.resize]
claim never uses choice.turn_to except [play.turn_to]

// A stored cast is removed only once the player has agreed.
claim before cast_store.remove(_) { dialog.confirm returned true }
claim never uses Storage.set except [cast_store.save, cast_store.remove, speaker.toggle]

view Page() {
  <main
    class="dark"
    on.mount={stray_clicks.listen()}
    on.pointerdown={
      speaker.wake()
      stray_clicks.down_on_page(event)
    }
    on.pointerup={
      speaker.wake()
      stray_clicks.up_on_page(event)
    }
    on.keydown={
      speaker.wake()
      keys.on_page(event)
    }
  >
    <header>
      <h1>"Hoofprints in a Pin Board"</h1>
      <Count/>
      <Tools/>
      <Hint/>
    </header>
    <Stage/>
    <Stand/>
    <aside aria-label="Things to press">
      <Drawer/>
      <Letters/>
      <CastShelf/>
      <PressSettings/>
      <FinishPicker/>
      <Routines/>
      <Cutaway/>
    </aside>
    <dialog.ConfirmDialog/>
    <toasts.ToastList/>
    <tooltips.Tooltips/>
  </main>
}

view Count() {
  all = hole_count.with_commas()

  <Steady class="count" room_for={["{all} of {all} pins out"]}>
    <p id="standing"><strong>{play.standing_count.with_commas()}</strong>" of {all} pins out"</p>
  </Steady>
}

view Tools() {
  var shows_help = false

  <div class="tools">
    <Tool
      label="Sound"
      icon={if speaker.is_on { icons.volume_2 } else { icons.volume_x }}
      aria-pressed={speaker.is_on}
      on.click={speaker.toggle()}
    />
    <Tool label="Save a picture" icon={icons.camera} on.click={stage.save_picture()}/>
    <Tool label="How to play" icon={icons.circle_question_mark} on.click={@shows_help = true}/>
    if @shows_help { <Help on.close={@shows_help = false}/> }
  </div>
}

view Tool(label: Str, icon: icons.Drawing, ...button) {
  <button class="ghost icon" aria-label={label} data-tip={label} ...><Icon name={icon}/></button>
}
