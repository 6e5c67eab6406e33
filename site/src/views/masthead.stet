// The page's title and its two buttons.
import widgets/dialog
import ../notepad
import ./guide { Guide }

action start_over() {
  skip if running

  is_sure = await dialog.confirm(
    "Go back to the sample?",
    detail: "This replaces all of your offices and questions.",
    accept: "Replace them",
    is_destructive: true,
  )
  if is_sure { notepad.restore_sample() }
}

pub view Masthead() {
  var is_guide_open = false

  <header class="masthead">
    <hgroup>
      <h1>"Date Line Notepad"</h1>
      <p>"For when it’s Monday here and still Sunday there."</p>
    </hgroup>
    <button type="button" class="small ghost" on.click={start_over()}>"Start over"</button>
    <button type="button" class="small" on.click={@is_guide_open = true}>"What can I type?"</button>
  </header>
  if @is_guide_open { <Guide on.close={@is_guide_open = false}/> }
  <dialog.ConfirmDialog/>
}
