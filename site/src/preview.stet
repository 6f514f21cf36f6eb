// The copy in a column as narrow as a reader's screen.
import extra/panes/divider { Divider }
import ./editor
import ./galley
import ./settings { Settings, TextSize }
import ./ticked_text { TickedText }

const usual_widths = [180, 240, 320, 375, 600]
const text_sizes: List<TextSize> = [14, 16, 18, 20, 24, 32]

live options = galley.Options {
  locks_words: settings.now.locks_words,
  shows_every_gap: settings.now.shows_every_gap,
}

live words = galley.words(editor.cells, 0, editor.cells.size, @options)

pub view Preview() {
  <section class="panel">
    <header><h2>"Preview"</h2><Controls/></header>
    <div
      class="stage"
      class.html={settings.now.format == :html}
      style.--width="{settings.now.width}px"
      style.--text-size="{settings.now.text_size}px"
    >
      <figure>
        <figcaption>
          <strong>"Prepared"</strong><output>"{settings.now.width} px"</output>
        </figcaption>
        <div class="sheet">
          if editor.draft.text.is_blank() {
            <p class="muted">"Type or paste some Thai, and its words will show here."</p>
          } else {
            <TickedText id="prepared" words={@words}/>
          }
          <Handle/>
        </div>
      </figure>
    </div>
    <Legend/>
  </section>
}

view Controls() {
  <label class="toggle" data-tip="Adds ticks inside words, so that any word can be split">
    <input
      type="checkbox"
      role="switch"
      checked={settings.now.shows_every_gap}
      on.change={settings.set(Settings { ..settings.now, shows_every_gap: checked })}
    />
    "Every gap"
  </label>
  <select
    aria-label="Text size"
    value={settings.now.text_size}
    on.change={settings.set(Settings { ..settings.now, text_size: value })}
  >
    for size in text_sizes { <option value="{size}">"{size} px text"</option> }
  </select>
  <div class="segmented" role="group" aria-label="Usual widths">
    for width in usual_widths {
      <button aria-pressed={width == settings.now.width} on.click={settings.set_width(width)}>
        "{width}"
      </button>
    }
  </div>
}

view Handle() {
  var width_at_grab = 0

  <Divider
    class="handle"
    label="Column width"
    size={settings.now.width}
    least={settings.narrowest}
    most={settings.widest}
    step={5}
    on.grab={@width_at_grab = settings.now.width}
    on.move={settings.set_width(@width_at_grab + value)}
  />
}

view Legend() {
  <ul class="legend ticked" aria-label="What the ticks mean">
    <li><span class="tick sure break"></span>"Break point"</li>
    <li><span class="tick doubtful break"></span>"Doubtful break"</li>
    <li><span class="tick doubtful"></span>"Doubtful join"</li>
    <li><span class="tick by_hand break"></span>"Split by hand"</li>
    <li><span class="tick by_hand"></span>"Joined by hand"</li>
    <li><span class="name">"Protected name"</span></li>
    <li><span class="unknown">"Unknown word"</span></li>
  </ul>
}
