// The figures and the controls that surround the sheet.
import icons { Icon }
import ./keys
import ./play
import ./roll { Roll }
import ./tool { Tool }

pub view Tally() {
  <dl class="tally">
    <div class="whole"><dt>"Whole"</dt><dd>{play.tally.whole}</dd></div>
    <div class="joined"><dt>"Joined"</dt><dd>{play.tally.joined}</dd></div>
    <div class="popped"><dt>"Popped"</dt><dd>{play.tally.popped}</dd></div>
  </dl>
}

view ToolIcon(tool: Tool) {
  match tool {
    :finger => <Icon name={icons.pointer}/>
    :wring => <Icon name={icons.candy}/>
    // The icon set has no rolling pin, and no needle.
    :pin => {
      <svg class="drawn" viewBox="0 0 24 24" aria-hidden="true">
        <path d="M4 15 15 4l5 5L9 20zM2 22l4.5-4.5M22 2l-4.5 4.5"/>
      </svg>
    }
    :needle => {
      <svg class="drawn" viewBox="0 0 24 24" aria-hidden="true">
        <path d="M2 22 14 10c0-3 5-9 7-7s-4 7-7 7M18 6c4 4-3 8 3 13"/>
      </svg>
    }
  }
}

pub view Tools() {
  <div class="segmented tools" role="group" aria-label="Tool">
    for tool in Tool.all {
      <button aria-pressed={play.bench.tool == tool} on.click={play.choose(tool)}>
        <ToolIcon tool={tool}/>
        {tool.label}
      </button>
    }
  </div>
}

pub view Rolls() {
  <div class="segmented rolls" role="group" aria-label="Roll">
    for roll in Roll.all {
      <button aria-pressed={play.bench.roll == roll} on.click={play.choose_roll(roll)}>
        {roll.label}
      </button>
    }
  </div>
}

// The race between the top and the seam that are nearest their limits. It's live during a press,
// and afterward shows how the last race ended.
pub view Gauge() {
  live spots = match play.bench.last_report {
    some(report) if play.bench.grips.is_empty() => report.spots
    else => play.bench.sheet.weak_spots()
  }

  <div class="gauge" role="group" aria-label="How near to giving way">
    <Bar name="Top" percent={@spots.top.percent()}/>
    <Bar name="Seam" percent={@spots.seam.percent()} class="seam"/>
    <p>{play.bench.last_report?.sentence() else "Whichever fills first gives way."}</p>
  </div>
}

view Bar(name: Str, percent: Int, ...label) {
  <label ...>
    <span>{name}</span>
    <progress max="100" value={percent}></progress>
    <span class="number">"{percent}%"</span>
  </label>
}

pub view Actions() {
  <div class="actions">
    <IconButton
      name="Lamp"
      icon={icons.flashlight}
      aria-pressed={play.is_lamp_on}
      on.click={play.toggle_lamp()}
    />
    <IconButton
      name="Sound"
      icon={if play.has_sound { icons.volume_2 } else { icons.volume_x }}
      aria-pressed={play.has_sound}
      on.click={play.toggle_sound()}
    />
    <IconButton name="Help" icon={icons.circle_question_mark} on.click={keys.show_help(true)}/>
    <NewSheetButton/>
  </div>
}

// This is the only view that may ask for a sheet, so put no other control in it.
view NewSheetButton() {
  <button aria-label="New sheet" on.click={play.next_sheet()}>
    <Icon name={icons.scissors}/><span>"New sheet"</span>
  </button>
}

view IconButton(name: Str, icon: icons.Drawing, ...button) {
  <button class="icon" aria-label={name} data-tip={name} ...><Icon name={icon}/></button>
}

pub view Advice() {
  <p class="advice">
    if play.is_lamp_on {
      <span class="films">"Thin film" <i></i> "Thick film"</span>
      <span class="stitches"><i></i> "Weak seam"</span>
    } else {
      {play.bench.advice()}
    }
  </p>
}
