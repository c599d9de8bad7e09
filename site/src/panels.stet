// The figures and the controls that surround the sheet.
import icons { Icon }
import ./play
import ./tool { Tool }

pub view Tally() {
  <dl class="tally">
    <div class="whole"><dt>"Whole"</dt><dd>{play.tally.whole}</dd></div>
    <div class="joined"><dt>"Joined"</dt><dd>{play.tally.joined}</dd></div>
    <div class="popped"><dt>"Popped"</dt><dd>{play.tally.popped}</dd></div>
  </dl>
}

table icon_of(tool: Tool) -> icons.Drawing {
  :finger => icons.pointer
  :pin    => icons.cylinder
  :wring  => icons.candy
}

pub view Tools() {
  <div class="segmented tools" role="group" aria-label="Tool">
    for tool in Tool.all {
      <button aria-pressed={play.bench.tool == tool} on.click={play.choose(tool)}>
        <Icon name={icon_of(tool)}/>
        {tool.label}
      </button>
    }
  </div>
}
