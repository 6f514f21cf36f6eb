// The copy in a column as narrow as a reader's screen.
import browser
import extra/panes/divider { Divider }
import ./editor
import ./galley { Word }
import ./settings { Settings, TextSize }
import ./ticked_text { TickedText }
import ./wrapping { Faults }

// Copy with more letters than this is slow to measure, so that waits for a pause.
const long_copy = 2_000

const usual_widths = [180, 240, 320, 375, 600]
const text_sizes: List<TextSize> = [14, 16, 18, 20, 24, 32]

live options = galley.Options {
  locks_words: settings.now.locks_words,
  shows_every_gap: settings.now.shows_every_gap,
}

live paragraphs = {
  var all = galley.paragraphs(editor.cells, @options)
  if settings.is_template { all.retain(paragraph => not paragraph.is_blank()) }
  all
}

live is_blank = @paragraphs.is_empty() or editor.visible_text.is_blank()
live unchecked_links = galley.links_with_thai(editor.cells)

pub view Preview() {
  var prepared = Faults {}
  var untouched = Faults {}

  fn measure() {
    @prepared = wrapping.measure("prepared")
    @untouched = wrapping.measure("untouched")
  }

  task follow_changes {
    restart on @paragraphs, settings.now

    if editor.cells.size > long_copy { await sleep(150ms) }
    await next_draw()
    measure()

    // Measuring may have set a font loading, which will move the lines again.
    if document.fonts.status != :loading { return }
    _ = await document.fonts.ready() catch _ { return }
    measure()
  }

  <section class="panel">
    <header><h2>"Preview"</h2><Controls/></header>
    <div
      class="stage"
      class.html={settings.format == :html}
      style.--width="{settings.now.width}px"
      style.--text-size="{settings.now.text_size}px"
    >
      <figure>
        <figcaption>
          <strong>"Prepared"</strong>
          <output>"{settings.now.width} px"</output>
          <span class="verdict"><Verdict faults={@prepared}/></span>
        </figcaption>
        <div class="sheet">
          if @is_blank {
            <p class="muted">"Type or paste some Thai, and its words will show here."</p>
          } else {
            <TickedText id="prepared" paragraphs={@paragraphs} faults={@prepared}/>
          }
          <Handle/>
        </div>
      </figure>
      if settings.now.compares and not @is_blank {
        <Untouched faults={@untouched}/>
      }
    </div>
    <UncheckedLinks/>
    <Legend/>
  </section>
}

// The copy with no marks in it, as this browser wraps it.
view Untouched(faults: Faults) {
  <figure>
    <figcaption>
      <strong>"As typed"</strong>
      <span class="verdict"><Verdict faults={faults}/></span>
    </figcaption>
    <div class="sheet untouched">
      <div id="untouched" lang="th" translate="no">
        for index, paragraph in @paragraphs key index {
          <UntouchedParagraph words={paragraph.words} cut={faults.cut_in(index)}/>
        }
      </div>
    </div>
  </figure>
}

view UntouchedParagraph(words: List<Word>, cut: List<Int>) {
  <div class="paragraph">
    for index, word in words key index {
      <span class="run" class.word={word.must_stay_whole} class.cut={cut.has(index)}>
        {word.original}
      </span>
    }
  </div>
}

view Verdict(faults: Faults) {
  if faults.cut.size > 0 {
    <span class="status danger">"{faults.cut.size.with_noun("word", "words")} cut"</span>
  }
  if faults.too_wide > 0 {
    <span class="status warning">"{faults.too_wide} too wide"</span>
  }
  if faults == Faults {} and not @is_blank {
    if @unchecked_links.is_empty() {
      <span class="status success">"No word cut"</span>
    } else {
      <span class="status warning">"Links not checked"</span>
    }
  }
}

view UncheckedLinks() {
  if not @unchecked_links.is_empty() {
    <div class="alert warning unchecked">
      <p>
        "Thai within a link gets no marks. If a link ends sooner than this, put a space after it."
      </p>
      for index, link in @unchecked_links key index { <p lang="th">{link}</p> }
    </div>
  }
}

view Controls() {
  <Switch
    tip="Shows how this browser wraps the copy with no marks in it"
    is_on={settings.now.compares}
    on.change={settings.set(Settings { ..settings.now, compares: value })}
  >
    "Compare"
  </Switch>
  <Switch
    tip="Adds ticks inside words, so that any word can be split"
    is_on={settings.now.shows_every_gap}
    on.change={settings.set(Settings { ..settings.now, shows_every_gap: value })}
  >
    "Every gap"
  </Switch>
  <select
    aria-label="Text size"
    value={settings.now.text_size}
    on.change={settings.set(Settings { ..settings.now, text_size: value })}
  >
    for size in text_sizes { <option value="{size}">"{size} px text"</option> }
  </select>
  <div class="segmented" role="group" aria-label="Usual widths">
    for width in usual_widths {
      <button aria-pressed={width == settings.now.width} on.click={settings.set_width(width)}>
        "{width}"
      </button>
    }
  </div>
}

view Switch(tip: Str, is_on: Bool, on.change: Bool, children: view()) {
  <label class="toggle" data-tip={tip}>
    <input
      type="checkbox"
      role="switch"
      data-tip={tip}
      checked={is_on}
      on.change={on.change(checked)}
    />
    children()
  </label>
}

view Handle() {
  var width_at_grab = 0

  <Divider
    class="handle"
    label="Column width"
    size={settings.now.width}
    least={settings.narrowest}
    most={settings.widest}
    step={5}
    on.grab={@width_at_grab = settings.now.width}
    on.move={settings.set_width(@width_at_grab + value)}
  />
}

view Legend() {
  <ul class="legend ticked" aria-label="What the ticks mean">
    <li class="hint">"Click a tick to join or split."</li>
    <li><span class="tick sure break"></span>"Break point"</li>
    <li><span class="tick doubtful break"></span>"Doubtful break"</li>
    <li><span class="tick doubtful"></span>"Doubtful join"</li>
    <li><span class="tick by_hand break"></span>"Split by hand"</li>
    <li><span class="tick by_hand"></span>"Joined by hand"</li>
    <li><span class="name">"Protected name"</span></li>
    <li><span class="unknown">"Unknown word"</span></li>
  </ul>
}
