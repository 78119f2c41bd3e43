import icons { Icon }
import widgets/dialog
import ../controls { IconButton, InputBox, range_of }
import ../rules/bay { Shoal, ShoalReach }
import ../rules/edits
import ../rules/example { example }
import ../state

pub view BayPanel() {
  <p class="hint">
    "Drag the shore, the shallows and the jetty to match your own bay, with your compass's north at the top. "
    "A shore point on the chart's edge means open water."
  </p>
  <ul class="rows" tabindex="-1" aria-label="Marked shallows">
    for shoal in state.current.bay.shoals { <ShoalRow shoal={shoal}/> }
  </ul>
  <div class="row">
    <button on.click={state.change(it => edits.add_shoal(edit it))}>
      <Icon name={icons.plus}/>"Mark shallows"
    </button>
    <button class="ghost" on.click={start_over()}>"Back to the example"</button>
  </div>
}

view ShoalRow(shoal: Shoal) {
  <li class="shoal-row">
    <input
      aria-label="Name of {shoal.title()}"
      maxlength="30"
      value={shoal.name}
      on.change={state.change(
        it => it.bay.change_shoal(shoal.id, changed => changed.name = value.trim())
      )}
    />
    <InputBox allowed={range_of<ShoalReach>}>
      <input
        inputmode="numeric"
        aria-label="Spread of {shoal.title()} in meters"
        value={shoal.reach}
        on.change={state.change(
          it => it.bay.change_shoal(shoal.id, changed => changed.reach = value)
        )}
      />
      <span>"m spread"</span>
    </InputBox>
    <IconButton
      label="Remove {shoal.title()}"
      on.click={state.change(it => edits.remove_shoal(edit it, shoal.id))}
    >
      <Icon name={icons.trash}/>
    </IconButton>
  </li>
}

action start_over() {
  skip if running

  detail = "This replaces your bay, course, weather and fleet."
  if await dialog.confirm(
    "Go back to the example?",
    detail: detail,
    accept: "Replace",
    is_destructive: true,
  ) {
    state.change(it => it = example)
  }
}
